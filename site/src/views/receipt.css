.receipt {
  position: relative;
  padding: 1.25rem 0.75rem 1rem;
  background: var(--card);
  border-radius: 0.75rem 0.75rem 0 0;
  filter: drop-shadow(0 0 0.5px var(--rule)) drop-shadow(0 1px 1px #0002);
}

/* The torn edge. */
.receipt::after {
  content: "";
  position: absolute;
  inset: 100% 0 auto;
  height: 7px;
  background: conic-gradient(from -45deg at bottom, var(--card) 90deg, transparent 0) 50% / 14px 100%;
}

h2 { margin-inline: 0.5rem; }
.hint { margin: 0.3rem 0.5rem 0.5rem; }
.rhythms { margin-bottom: 0.5rem; }
.receipt :global([role="tablist"]) { margin-inline: 0.5rem; }
.items { margin: 0; padding: 0.5rem 0 0; }
.items > .link, .items > p { margin: 0.5rem; font-size: 0.8125rem; }

.line {
  display: grid;
  grid-template-columns: minmax(0, 1fr) auto;
  gap: 0.1rem 0.75rem;
  width: 100%;
  padding: 0.3rem 0.5rem;
  border-radius: 0.4rem;
  text-align: start;
}

.line:hover { background: var(--secondary); }
.line[aria-pressed="true"] { background: var(--selected); box-shadow: inset 0 0 0 1px var(--ring); }
.name { overflow: hidden; text-overflow: ellipsis; white-space: nowrap; }
.amount, .total b { font-family: var(--font-figures); }
.on-top { color: var(--muted-foreground); }
.under { grid-column: 1 / -1; display: flex; align-items: center; gap: 1px; min-height: 6px; }
.under small { color: var(--muted-foreground); font-size: 0.75rem; }

.length {
  height: 6px;
  min-width: 2px;
  border-radius: 2px;
  background: var(--kind);
  transition: width 0.3s;
}

.rhythms .line { position: relative; padding-left: 1.75rem; row-gap: 0; }
.rhythms .name { font-weight: 600; }
.rhythms .swatch { position: absolute; top: 0.6rem; left: 0.5rem; }

.total {
  display: flex;
  justify-content: space-between;
  margin: 0.75rem 0.5rem 0;
  padding-top: 0.75rem;
  border-top: 1px dashed var(--input);
  font-weight: 600;
}
