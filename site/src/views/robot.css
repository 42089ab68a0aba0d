.casing { fill: var(--casing); stroke: var(--casing-edge); stroke-width: 1.5; }
.antenna, .vents { stroke: var(--casing-edge); stroke-width: 2.5; stroke-linecap: round; }
.visor { fill: #1c2733; }
.eye { fill: var(--method); }

.range {
  fill: var(--method);
  fill-opacity: 0.14;
  stroke: var(--method);
  stroke-opacity: 0.5;
}
.range.at-range-end { fill: var(--blocked); stroke: var(--blocked); }

.bones, .groove { fill: none; stroke-linecap: round; stroke-linejoin: round; }
.bones { stroke: var(--method); stroke-width: 12; }
.groove { stroke: var(--paper); stroke-width: 3.5; stroke-dasharray: 0 9; opacity: 0.75; }

.servo { fill: var(--paper); stroke: var(--ink); stroke-width: 3; stroke-linecap: round; }
.servo.at-range-end { stroke: var(--blocked); }
.foot { fill: var(--ink); }
