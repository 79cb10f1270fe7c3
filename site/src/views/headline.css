.headline {
  display: flex;
  flex-wrap: wrap;
  align-items: end;
  justify-content: space-between;
  gap: 1rem 2.5rem;
}

.answer {
  flex: 1 1 19rem;
  min-width: 0;
  margin: 0;
  font-family: var(--font-heading);
  overflow-wrap: anywhere;
}

.answer span {
  display: block;
  font-size: 1.35rem;
  font-style: italic;
  color: var(--muted-foreground);
}

.answer strong {
  font-size: clamp(3rem, 6vw, 4.5rem);
  font-weight: 400;
  line-height: 1.05;
  letter-spacing: -0.02em;
}

dl { display: flex; flex-wrap: wrap; gap: 0.75rem 1.5rem; margin: 0 0 0.4rem; }
dl > div { padding-left: 1rem; border-left: 1px solid var(--rule); }
dt, dd { margin: 0; font-size: 0.8125rem; color: var(--muted-foreground); }
dt { font-weight: 600; color: var(--foreground); }
.figure { font: 1.65rem / 1.3 var(--font-heading); color: var(--foreground); }

@media (max-width: 40rem) {
  dl { display: grid; width: 100%; gap: 0.5rem; }

  dl > div {
    display: grid;
    grid-template-columns: 1fr auto;
    padding: 0.5rem 0 0;
    border-left: 0;
    border-top: 1px solid var(--rule);
  }

  .figure { grid-area: 1 / 2 / 3; align-self: center; font-size: 1.35rem; }
}
