header {
  display: flex;
  flex-wrap: wrap;
  align-items: center;
  justify-content: space-between;
  gap: 0.5rem 1rem;
  padding-bottom: 0.9rem;
  border-bottom: 1px solid var(--rule);
}

hgroup {
  flex: 1 1 20rem;
  display: flex;
  flex-flow: row wrap;
  align-items: center;
  gap: 0.1rem 1rem;
}

h1 { display: flex; align-items: center; gap: 0.5rem; font-size: 1.45rem; }
h1 :global(svg) { color: var(--primary-text); }
.provenance { margin: 0; color: var(--muted-foreground); }
