section { display: grid; gap: 0.4rem; }
section:first-child { grid-row: span 2; }
p { margin: 0; color: var(--muted-foreground); font-size: 0.78rem; }
h3 { margin: 0 0 0.4rem; font-size: 0.9rem; }

.joint-row {
  position: relative;
  display: grid;
  align-items: end;
  gap: 0.3rem 0.35rem;
  padding-block: 0.45rem 0.1rem;
  border-top: 1px solid var(--border);
}
