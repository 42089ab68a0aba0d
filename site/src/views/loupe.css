.loupe { flex: none; width: 6rem; }
.lens { fill: var(--paper); stroke: var(--casing-edge); }
.crosshair { stroke: var(--grid); stroke-width: 1.5; }
.allowed { fill: var(--goal); fill-opacity: 0.2; stroke: var(--goal); }
.exact-foot { fill: none; stroke: var(--ink); stroke-width: 1.25; }
.servo-foot { fill: var(--method); }
