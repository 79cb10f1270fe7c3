.exports { display: grid; gap: 0.75rem; outline: 0; }

.export {
  display: grid;
  grid-template-columns: minmax(0, 1fr) auto;
  gap: 0.5rem;
  padding: 0.75rem;
  border: 1px solid var(--rule);
  border-radius: 0.6rem;
}

.about { display: grid; overflow-wrap: anywhere; }
.about small { color: var(--muted-foreground); }
.guess { font-size: 0.875rem; }

.fields {
  grid-column: 1 / -1;
  display: grid;
  grid-template-columns: repeat(2, minmax(0, 1fr));
  gap: 0.75rem;
}

input, select { width: 100%; min-width: 0; }
