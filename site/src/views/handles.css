.stage { position: relative; cursor: crosshair; user-select: none; }

.handle {
  position: absolute;
  display: grid;
  place-items: center;
  width: 2.1rem;
  height: 2.1rem;
  border-radius: 50%;
  translate: -50% -50%;
  cursor: grab;
  touch-action: none;
}
.handle:hover { background: color-mix(in srgb, var(--ink) 12%, transparent); }

.bend::after {
  content: "";
  width: 0.65rem;
  height: 0.65rem;
  border: 2px solid var(--muted-foreground);
  border-radius: 2px;
  background: var(--paper);
}
