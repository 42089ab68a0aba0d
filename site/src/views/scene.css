svg { display: block; width: 100%; background: var(--paper); }
polyline, path { fill: none; stroke-linecap: round; stroke-linejoin: round; }
text { fill: var(--muted-foreground); font-size: 12px; }

.grid { stroke: var(--grid); }
.region { stroke: var(--goal); opacity: 0.09; }
.ruler { stroke: var(--muted-foreground); }
.start { stroke: var(--casing-edge); stroke-width: 5; opacity: 0.7; }
.solution { stroke: var(--goal); stroke-width: 7; opacity: 0.4; }
.trail { stroke: var(--method); stroke-width: 1.25; opacity: 0.6; }
.footprints { stroke: var(--method); stroke-width: 5; }
.path { stroke: var(--ink); stroke-width: 1.5; }
.error { stroke: var(--ink); stroke-width: 2; stroke-dasharray: 1 5; }

.foothold { fill: none; stroke: var(--goal); stroke-width: 2; }
.tolerance { fill: var(--goal); fill-opacity: 0.35; stroke-width: 1; }

.mark { fill: none; stroke: var(--goal); stroke-width: 2; }
.mark.missed { stroke: var(--blocked); stroke-width: 3; }
.leader { stroke-width: 1; opacity: 0.5; }
