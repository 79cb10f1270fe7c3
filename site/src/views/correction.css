.correction {
  display: grid;
  gap: 0.6rem;
  padding: 1rem 1.25rem;
  border: 1px dashed var(--input);
  border-radius: 0.75rem;
}

p { margin: 0; overflow-wrap: anywhere; }
