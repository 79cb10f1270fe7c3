.paste { width: min(44rem, 100vw - 1.5rem); max-width: none; }
form { max-width: none; grid-template-columns: minmax(0, 1fr); }
p { margin: 0; }

textarea {
  width: 100%;
  height: 13rem;
  field-sizing: fixed;
  font: 0.8125rem / 1.5 var(--font-figures);
  white-space: pre;
}

summary { overflow-wrap: anywhere; }
form :global(.drop-zone) { padding: 0; border: 0; }
.controls { display: flex; flex-wrap: wrap; align-items: end; gap: 0.75rem; }
.controls label { flex: 1 1 8rem; }
.preview { display: grid; align-content: start; gap: 0.35rem; min-height: 2.5rem; }

ul {
  max-height: 6rem;
  margin: 0;
  overflow-y: auto;
  font-size: 0.8125rem;
  color: var(--muted-foreground);
}
