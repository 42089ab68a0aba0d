.reach { display: flex; flex-wrap: wrap; align-items: center; gap: 0.5rem 1rem; padding-block: 0.55rem; }

.verdict { flex: 1 1 22rem; }
h2 { display: flex; align-items: center; gap: 0.4rem; }
p { margin: 0; font-size: 0.83rem; }
b { white-space: nowrap; }

.yes h2 { color: var(--goal); }
.no h2 { color: var(--blocked); }

@media (width >= 72rem) and (height < 62rem) {
  .reach { padding-block: 0.3rem; }
  .verdict { display: flex; align-items: center; gap: 1rem; min-height: 2.4rem; }
  h2 { flex: none; }
}
