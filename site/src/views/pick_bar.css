.pick-bar {
  position: sticky;
  top: 0;
  z-index: 20;
  display: flex;
  flex-wrap: wrap;
  align-items: center;
  gap: 0.5rem 0.9rem;
  margin: -0.6rem -0.25rem;
  padding: 0.6rem 0.25rem;
  background: var(--paper);
  outline: 0;
}

.pills { display: flex; flex-wrap: wrap; gap: 0.4rem; max-width: 100%; }

.pill {
  flex: none;
  display: inline-flex;
  align-items: center;
  gap: 0.4rem;
  width: auto;
  padding: 0.35rem 0.75rem;
  border: 1px solid var(--rule);
  border-radius: 2rem;
  font-size: 0.8125rem;
  white-space: nowrap;
}

.pill:hover { background: var(--card); }

.pill.picked, .pill[aria-pressed="true"] {
  border-color: var(--ring);
  background: var(--selected);
  box-shadow: inset 0 0 0 1px var(--ring);
}

.search { flex: 1 1 8rem; max-width: 15rem; margin-left: auto; }
.search :global(input) { width: 100%; text-overflow: ellipsis; }
.alert { margin: 0; }

@media (max-width: 40rem) {
  .pills { flex-wrap: nowrap; width: 100%; overflow-x: auto; scrollbar-width: none; }
  .search { max-width: none; }
}

/* On a phone that's held sideways, a bar with the box for corrections would fill the window. */
@media (max-height: 32rem) {
  .pick-bar:has(:global(.correction)) { position: static; }
}
