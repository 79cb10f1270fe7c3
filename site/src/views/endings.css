.ending { display: flex; flex-flow: row wrap; align-items: center; gap: 0.4rem 1rem; margin: 0; }
p { min-width: 0; margin: 0; overflow-wrap: anywhere; }
.alert p { flex: 1 1 18rem; }
label { white-space: nowrap; }
