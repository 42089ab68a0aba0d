.stride { grid-column: 1 / -1; display: grid; grid-template-columns: minmax(0, 1fr); gap: 0.6rem; }
h3, p { margin: 0; }
h3 { color: var(--method); font-size: 0.9rem; }
.note { color: var(--muted-foreground); font-size: 0.78rem; }

.summaries { display: grid; grid-template-columns: repeat(auto-fit, minmax(17rem, 1fr)); gap: 0.6rem 2rem; }
.summary {
  display: flex;
  align-items: center;
  justify-content: space-between;
  gap: 0.5rem;
  padding-inline-start: 0.6rem;
  border-inline-start: 3px solid var(--method);
}

.place, .verdict, .origin, .ending { white-space: nowrap; font-variant-numeric: tabular-nums; }
.ending { display: flex; flex-wrap: wrap; align-items: center; gap: 0.1rem 0.4rem; }
.outcome { min-width: 3.9rem; }
.angles { min-width: 5.9rem; }
.by-ccd .angles { color: var(--ccd); }
.by-dls .angles { color: var(--dls); }
.summary button { flex: none; }
