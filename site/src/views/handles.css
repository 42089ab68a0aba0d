.stage { position: relative; cursor: crosshair; user-select: none; }

.handle {
  position: absolute;
  display: grid;
  place-items: center;
  width: 2.1rem;
  height: 2.1rem;
  border-radius: 50%;
  translate: -50% -50%;
  cursor: grab;
  touch-action: none;
}
.handle:hover { background: color-mix(in srgb, var(--ink) 12%, transparent); }

.bend::after {
  content: "";
  width: 0.65rem;
  height: 0.65rem;
  border: 2px solid var(--muted-foreground);
  border-radius: 2px;
  background: var(--paper);
}

.hint {
  position: absolute;
  inset: 0.35rem 0.75rem auto;
  margin: 0;
  color: var(--muted-foreground);
  font-size: 0.78rem;
  text-align: end;
  pointer-events: none;
}
