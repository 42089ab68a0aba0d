.chart { display: grid; grid-template-rows: auto minmax(10rem, 1fr) auto; }
header { display: flex; flex-wrap: wrap; align-items: baseline; gap: 0 1rem; }
h2 { margin-inline-end: auto; }
.name { color: var(--method); font-size: 0.8rem; font-weight: 600; }

.plot { position: relative; margin: 0.9rem 0.3rem 0.2rem 2.6rem; }
svg { position: absolute; width: 100%; height: 100%; overflow: visible; }
path, polyline { fill: none; stroke-linecap: round; stroke-linejoin: round; vector-effect: non-scaling-stroke; }

.level { stroke: var(--border); }
.band { fill: var(--goal); opacity: 0.12; }
.playhead { stroke: var(--muted-foreground); }
.line { stroke: var(--method); stroke-width: 2; }
.now { stroke-width: 9; }

.tick, .band-label, footer { color: var(--muted-foreground); font-size: 0.72rem; }
.tick { position: absolute; right: calc(100% + 0.5rem); translate: 0 -50%; white-space: nowrap; }
.band-label { position: absolute; bottom: 0.1rem; left: 0.5rem; color: var(--goal); }
footer { display: flex; justify-content: space-between; margin-left: 2.6rem; }
