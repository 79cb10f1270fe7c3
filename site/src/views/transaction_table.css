.sum {
  display: grid;
  grid-template-columns: repeat(auto-fit, minmax(8.5rem, 1fr));
  gap: 0.75rem;
  margin: 0;
}

.sum div { padding-left: 0.7rem; border-left: 3px solid var(--kind); }
.all { --kind: var(--foreground); }
dt { font-size: 0.8125rem; color: var(--muted-foreground); }
dd { margin: 0; font: 1.25rem var(--font-heading); }
.all dd { font-weight: 700; }

select { width: 9.75rem; max-width: 100%; color: var(--muted-foreground); }
select.is-set { border-color: var(--foreground); font-weight: 600; color: var(--foreground); }

/* Notes wrap, to leave the choices in view on a tablet. */
small { white-space: normal; }
span.keyed:has(.swatch) { flex-wrap: nowrap; }
