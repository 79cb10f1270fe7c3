.records {
  --background: var(--card);
  display: grid;
  grid-template-columns: minmax(0, 1fr);
  gap: 1rem;
  margin: 0;
  padding: 0;
}

.records :global(.keyed) {
  display: inline-flex;
  flex-wrap: wrap;
  align-items: center;
  gap: 0 0.5rem;
}

.records :global(td .link) { color: inherit; text-decoration-color: var(--rule); }
.records :global(td .link:hover) { text-decoration-color: currentcolor; }
