header { grid-area: masthead; display: flex; flex-wrap: wrap; align-items: center; gap: 0.5rem; }
hgroup { margin-inline-end: auto; }
p { margin: 0; }

.examples { display: flex; flex-wrap: wrap; gap: 0.35rem; }
.examples button { border: 1px solid var(--border); border-radius: 1rem; background: var(--card); }
.examples button[aria-pressed="true"] { background: var(--ink); color: var(--paper); }
.dimensions { white-space: normal; }

/* On a small laptop, the examples still fit beside the title. */
@media (72rem <= width < 84rem) {
  .examples button { padding-inline: 0.45rem; }
}

@media (width < 46rem) {
  hgroup { flex: 1 1 12rem; }
  .examples { order: 1; width: 100%; }
}
