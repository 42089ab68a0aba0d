.stage { position: relative; cursor: crosshair; user-select: none; }

.handle {
  position: absolute;
  display: grid;
  place-items: center;
  width: 2.1rem;
  height: 2.1rem;
  border-radius: 50%;
  translate: -50% -50%;
  cursor: grab;
  touch-action: none;
}
.handle:hover { background: color-mix(in srgb, var(--ink) 12%, transparent); }

.bend::after {
  content: "";
  width: 0.65rem;
  height: 0.65rem;
  border: 2px solid var(--muted-foreground);
  border-radius: 2px;
  background: var(--paper);
}

.other, .tag { cursor: pointer; }

.tag, .tag:hover {
  width: 1.2rem;
  height: 1.2rem;
  border: 1px solid var(--mark, var(--goal));
  background: var(--paper);
  color: var(--mark, var(--goal));
  font-size: 0.7rem;
  font-weight: 700;
  line-height: 1;
}
.tag.missed { --mark: var(--blocked); }
.tag.selected, .tag:hover { background: var(--mark, var(--goal)); color: var(--paper); }

/* The side view gets the height that the rest of the answer leaves at its wordiest. That doesn't
   follow the words themselves, or the picture would change size in the middle of a drag. */
@media (width >= 72rem) and (height < 62rem) {
  .stage {
    --height: max(100dvh - 27rem, 17rem);
    max-width: calc(var(--height) * 560 / 410);
    margin-inline: auto;
  }
}
