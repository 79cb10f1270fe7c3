.plot {
  --head: 1.5rem;
  --body: 13rem;
  --left: 3.25rem;
  --right: 3.75rem;
  position: relative;
  font-size: 0.72rem;
}

.guides {
  position: absolute;
  inset: var(--head) var(--right) auto var(--left);
  height: var(--body);
  pointer-events: none;
}

.tick, .ordinary-line { position: absolute; inset-inline: 0; transition: bottom 0.35s; }
.tick { border-top: 1px solid var(--border); }

.tick span {
  position: absolute;
  right: 100%;
  padding-right: 0.5rem;
  translate: 0 -50%;
  color: var(--muted-foreground);
}

.ordinary-line { z-index: 1; border-top: 2px dashed var(--foreground); }

.ordinary-line span {
  position: absolute;
  left: 100%;
  padding-left: 0.4rem;
  translate: 0 -50%;
  font-weight: 600;
  line-height: 1.2;
}

.bars {
  display: flex;
  margin-inline: var(--left) var(--right);
  padding-inline: 0.9rem;
  overflow-x: auto;
}

.bar {
  position: relative;
  flex: 1 0 0.25rem;
  display: grid;
  grid-template: var(--body) 1.4rem 1.1rem / minmax(0, 1fr);
  justify-items: center;
  gap: 0;
  min-width: 0;
  padding: var(--head) 0 0;
  border-radius: 0.4rem;
  font-size: inherit;
  outline-offset: -2px;
  container-type: inline-size;
}

.bar:hover, .bar[aria-pressed="true"] {
  background: color-mix(in srgb, var(--foreground) 7%, transparent);
}

.pile { position: relative; width: min(72%, 4rem); height: 100%; }

.pile i {
  position: absolute;
  inset-inline: 0;
  background: var(--kind);
  opacity: 0.72;
  transition: bottom 0.35s, height 0.35s, opacity 0.15s;
}

.partial .pile i { mask: repeating-linear-gradient(135deg, #000 0 4px, #0006 4px 7px); }

.pile b {
  display: none;
  position: absolute;
  left: 50%;
  z-index: 2;
  translate: -50% -0.15rem;
  transition: bottom 0.35s;
}

.month { align-self: end; color: var(--muted-foreground); }
.year { font-weight: 600; }
.month, .year, .pile b, .tick span { white-space: nowrap; }

.bar:hover i, .bar[aria-pressed="true"] i { opacity: 1; }
.bar[aria-pressed="true"] b { display: block; }
.bar[aria-pressed="true"] .month { color: var(--foreground); font-weight: 700; }

/* Where the bars are too thin for every name, only the chosen one keeps its own. */
@container (max-width: 1.35rem) {
  .bar[aria-pressed="false"] .month { visibility: hidden; }
}

@media (max-width: 40rem) {
  .plot { --left: 2.6rem; --right: 0rem; --body: 11rem; }

  .ordinary-line span { display: none; }
}
