/* The two panels share their rows, so that their parts line up whatever the text's length. */
.panel {
  display: grid;
  grid-row: span 4;
  grid-template: subgrid / minmax(0, 1fr);
  gap: 0;
  padding: 0;
  overflow: hidden;
  border-top: 3px solid var(--method);
}

header {
  display: flex;
  align-items: center;
  justify-content: space-between;
  gap: 0.5rem;
  padding: 0.55rem 1rem;
}
h2 { color: var(--method); }
hgroup p { margin: 0; font-size: 0.8rem; }

.picture { position: relative; border-top: 1px solid var(--border); background: var(--paper); }
.hint { margin: 0; padding: 0.2rem 1rem; color: var(--goal); font-size: 0.78rem; }

.remark { min-height: 6.1rem; padding: 0.55rem 1rem; border-top: 1px solid var(--border); }
.remark h3 { margin: 0; font-size: 0.95rem; font-variant-numeric: tabular-nums; }
.remark p { margin: 0; font-size: 0.83rem; }

@media (width >= 72rem) and (height < 62rem) {
  header { padding-block: 0.25rem; }
  .remark { min-height: 5.5rem; padding-block: 0.3rem; }

  /* It lies in the side view's margin. */
  .hint { position: absolute; z-index: 1; padding-block: 0.1rem; pointer-events: none; }
}
