.correction {
  flex: 1 0 100%;
  display: flex;
  align-items: center;
  gap: 0.25rem 1.25rem;
  padding: 0.4rem 0.75rem;
  border: 1px dashed var(--input);
  border-radius: 0.75rem;
}

p { min-width: 0; margin: 0; overflow: hidden; text-overflow: ellipsis; white-space: nowrap; }
label { display: flex; align-items: center; gap: 0.5rem; white-space: nowrap; }
select { width: 11rem; min-width: 0; }

@media (max-width: 48rem) {
  .correction {
    display: grid;
    grid-template-columns: repeat(2, minmax(0, 1fr));
    gap: 0.15rem 0.6rem;
    min-width: 0;
  }

  p { grid-column: 1 / -1; }
  label { display: grid; gap: 0.1rem; font-size: 0.8125rem; }
  select { width: 100%; }
}
