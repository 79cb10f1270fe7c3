footer {
  display: grid;
  grid-template-columns: repeat(auto-fit, minmax(14rem, 1fr));
  gap: 1rem 2rem;
  padding: 0.75rem 1.25rem;
  font-size: 0.8125rem;
  color: var(--muted-foreground);
}

p { margin: 0; }
b { display: block; font: italic 1.1rem var(--font-heading); color: var(--foreground); }
