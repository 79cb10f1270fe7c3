hgroup { overflow-wrap: anywhere; }
.waterfall { display: grid; grid-template-columns: auto minmax(0, 1fr) auto; gap: 0.3rem 0.9rem; }

.step {
  --fill: var(--dearer);
  grid-column: 1 / -1;
  display: grid;
  grid-template-columns: subgrid;
  align-items: center;
}

.saving { --fill: var(--cheaper); }
.whole { --fill: var(--total); font-weight: 600; }
.track { position: relative; height: 1.3rem; }

.track i {
  position: absolute;
  inset-block: 0;
  min-width: 1px;
  border-radius: 3px;
  background: var(--fill);
  transition: left 0.35s, width 0.35s;
}

b { font-family: var(--font-figures); font-weight: inherit; text-align: end; }

.causes {
  display: grid;
  grid-template-columns: repeat(auto-fit, minmax(min(14rem, 100%), 1fr));
  gap: 1rem 1.75rem;
  margin-top: 0.4rem;
}

.cause { outline: 0; }

h3 {
  margin: 0 0 0.3rem;
  padding-bottom: 0.4rem;
  border-bottom: 1px solid var(--rule);
  font: italic 1.1rem var(--font-heading);
}

.cause p { margin: 0.5rem 0; }

.reason {
  display: grid;
  grid-template-columns: 0.7rem minmax(0, 1fr) auto;
  align-items: center;
  gap: 0 0.5rem;
  width: calc(100% + 0.8rem);
  margin-inline: -0.4rem;
  padding: 0.3rem 0.4rem;
  border-radius: 0.4rem;
  text-align: start;
}

.reason:hover { background: var(--secondary); }
.reason span { grid-column: 2; overflow: hidden; text-overflow: ellipsis; white-space: nowrap; }
.reason small { grid-column: 2 / -1; font-size: 0.75rem; color: var(--muted-foreground); }
.rest span { color: var(--primary-text); text-decoration: underline; }
