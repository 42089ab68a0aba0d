.stage { position: relative; cursor: crosshair; user-select: none; }

.handle {
  position: absolute;
  display: grid;
  place-items: center;
  width: 2.1rem;
  height: 2.1rem;
  border-radius: 50%;
  translate: -50% -50%;
  cursor: grab;
  touch-action: none;
}
.handle:hover { background: color-mix(in srgb, var(--ink) 12%, transparent); }

.bend::after {
  content: "";
  width: 0.65rem;
  height: 0.65rem;
  border: 2px solid var(--muted-foreground);
  border-radius: 2px;
  background: var(--paper);
}

/* The side view gets the height that the rest of the answer leaves at its wordiest. That doesn't
   follow the words themselves, or the picture would change size in the middle of a drag. */
@media (width >= 72rem) and (height < 62rem) {
  .stage {
    --height: max(100dvh - 27rem, 17rem);
    max-width: calc(var(--height) * 560 / 410);
    margin-inline: auto;
  }
}
