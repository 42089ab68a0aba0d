.joint { grid-template-columns: 3rem 1.25fr 1fr 1fr; }

/* It lies on the line above its joint, since a laptop has no height to spare. */
.narrowed {
  position: absolute;
  inset: -1px 0 auto auto;
  translate: 0 -50%;
  margin: 0;
  padding-inline: 0.4rem;
  border-radius: 0.3rem;
  background: var(--casing);
  color: var(--ink);
  font-size: 0.72rem;
  line-height: 1.25;
  white-space: nowrap;
}

.start-angle {
  grid-column: 1 / -1;
  display: flex;
  align-items: center;
  gap: 0.5rem;
  color: var(--muted-foreground);
  font-size: 0.72rem;
}
.start-angle input { flex: 1; min-width: 0; }
.start-angle b { width: 2.3rem; color: var(--foreground); font-size: 0.85rem; text-align: end; }
