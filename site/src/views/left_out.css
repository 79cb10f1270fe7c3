.left-out { --background: var(--card); outline: 0; overflow-wrap: anywhere; }
h3 { margin: 0.4rem 0 0; font: italic 1.1rem var(--font-heading); }
.left-out > p { margin: 0; }
.side { display: inline-grid; }
.reason { white-space: normal; }
