polyline, path { fill: none; stroke-linecap: round; stroke-linejoin: round; }

.next-pose { stroke: var(--method); stroke-width: 12; opacity: 0.25; }
.sight { stroke: var(--muted-foreground); stroke-dasharray: 5 4; }
.made, .leeway { stroke: var(--ink); stroke-width: 1.75; }
.blocked { stroke: var(--blocked); stroke-width: 2; }
.blocked .swing { stroke-dasharray: 6 5; }
