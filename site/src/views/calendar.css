.calendars { display: flex; flex-wrap: wrap; gap: 1.25rem; font-size: 0.72rem; }

.wall {
  flex: 99 1 32rem;
  display: grid;
  grid-template: auto / repeat(7, minmax(0, 1fr));
  grid-auto-rows: minmax(4.6rem, auto);
  align-content: start;
  gap: 3px;
}

.weekday, .ruler { padding-bottom: 0.15rem; color: var(--muted-foreground); }
.weekday { padding-left: 0.3rem; }

.day {
  display: flex;
  flex-wrap: wrap;
  align-content: start;
  justify-content: space-between;
  gap: 2px;
  padding: 0.25rem;
  border-radius: 0.35rem;
  background: var(--muted);
  overflow: hidden;
}

.day time { color: var(--muted-foreground); }
.outside { background: repeating-linear-gradient(135deg, var(--muted) 0 4px, transparent 4px 8px); }

.purchase {
  display: block;
  width: 100%;
  min-height: 0;
  padding: 0.1rem 0.25rem;
  border-left: 3px solid var(--kind);
  border-radius: 3px;
  background: color-mix(in srgb, var(--kind) 20%, var(--card));
  font-size: inherit;
  text-align: start;
  overflow: hidden;
  text-overflow: ellipsis;
  white-space: nowrap;
}

.purchase.refund { border: 1px dashed var(--kind); background: none; }
.purchase:hover { background: color-mix(in srgb, var(--kind) 40%, var(--card)); }

.every-month { flex: 1 1 22rem; min-width: 0; }

.ruler, .dots {
  display: grid;
  grid-template-columns: 3.9rem repeat(31, minmax(0, 1fr));
  place-items: center;
  gap: 0;
  width: 100%;
  padding-inline: 0.3rem;
}

.dots {
  height: 1.3rem;
  min-height: 0;
  border-radius: 0.3rem;
  font-size: inherit;
  outline-offset: -2px;
}

.dots:hover, .dots[aria-pressed="true"] {
  background: color-mix(in srgb, var(--foreground) 8%, transparent);
}

.dots span { justify-self: start; color: var(--muted-foreground); white-space: nowrap; }
.dots b { color: var(--foreground); }

.dots i {
  grid-row: 1;
  aspect-ratio: 1;
  border-radius: 50%;
  background: var(--kind);
  opacity: 0.9;
  transition: width 0.3s;
}

.dots .refund { background: none; box-shadow: inset 0 0 0 1px var(--kind); }

@media (max-width: 40rem) {
  .wall { gap: 2px; font-size: 0.625rem; }
  .day { padding: 2px; }
  .day time { width: 100%; }

  .purchase {
    padding: 0.25rem 2px;
    text-overflow: clip;
    mask: linear-gradient(90deg, #000 70%, #0000);
  }
}
