@import "stet/look";

@palette { color: #2f5d8c; gray: warm; buttons: ink }

:root {
  --font-heading: "Iowan Old Style", Charter, "Palatino Linotype", Palatino, "Liberation Serif", serif;
  --font-figures: ui-monospace, "SF Mono", Menlo, Consolas, "Liberation Mono", monospace;
  --paper: light-dark(#f6f2ea, #121110);
  --rule: light-dark(#ded7c9, #38342f);
  --weekly: light-dark(#3aa392, #4fbfad);
  --monthly: light-dark(#2f5d8c, #5f93c9);
  --yearly: light-dark(#9670c4, #b394dc);
  --habit: light-dark(#e6b04a, #dcae55);
  --one-time: light-dark(#d9593d, #ec7a60);
  --dearer: light-dark(#a83252, #e57f9b);
  --cheaper: light-dark(#4f8a3c, #8cc578);
  --total: light-dark(#cfc7b8, #57524a);
}

/* What gets the focus is scrolled clear of the bar that sticks to the top. */
html { scroll-padding-top: 6.5rem; }
html:has(.correction) { scroll-padding-top: 13rem; }
body { background: var(--paper); }
h1, h2 { margin: 0; font: 600 1.3rem / 1.25 var(--font-heading); letter-spacing: 0; }

/* Each kind of spending has one color, wherever it's drawn. */
.kind-weekly { --kind: var(--weekly); }
.kind-monthly { --kind: var(--monthly); }
.kind-yearly { --kind: var(--yearly); }
.kind-habit { --kind: var(--habit); }
.kind-one_time { --kind: var(--one-time); }

.swatch {
  display: inline-block;
  flex: none;
  width: 0.7rem;
  height: 0.7rem;
  border-radius: 0.2rem;
  background: var(--kind);
}

.page { max-width: 84rem; margin-inline: auto; padding: 1rem clamp(0.75rem, 3vw, 2rem) 3rem; }
.page, main, .panels { display: grid; grid-template-columns: minmax(0, 1fr); gap: 1.25rem; }

.dashboard {
  display: grid;
  grid-template-columns: 19.5rem minmax(0, 1fr);
  align-items: start;
  gap: 1.25rem;
}

.panel {
  display: grid;
  grid-template-columns: minmax(0, 1fr);
  align-content: start;
  gap: 0.9rem;
  padding: 1.25rem clamp(0.75rem, 2.5vw, 1.25rem);
  background: var(--card);
  border-radius: 0.75rem;
  box-shadow: 0 0 0 0.5px var(--rule), 0 1px 2px #0002;
}

.panel > header {
  display: flex;
  flex-wrap: wrap;
  align-items: start;
  justify-content: space-between;
  gap: 0.5rem 1rem;
}

.panel > header hgroup { flex: 1 1 14rem; }
.stepper { --gap: 0.35rem; }
.panel hgroup p { margin: 0.15rem 0 0; color: var(--muted-foreground); }

@media (max-width: 60rem) {
  .dashboard { grid-template-columns: minmax(0, 1fr); }
}

@media (prefers-reduced-motion: reduce) {
  * { transition: none !important; }
}
