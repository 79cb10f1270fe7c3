.beats {
  position: relative;
  display: block;
  width: clamp(11rem, 22vw, 21rem);
  height: 1.5rem;
  border-bottom: 1px solid var(--rule);
}

.beats i {
  position: absolute;
  bottom: 0;
  width: 3px;
  border-radius: 1px 1px 0 0;
  background: var(--kind);
}

.kind-weekly i { width: 1px; }
