.readout {
  display: flex;
  flex-wrap: wrap;
  align-items: center;
  gap: 0.5rem 1rem;
  padding: 0.6rem 1rem;
  border-top: 1px solid var(--border);
  font-variant-numeric: tabular-nums;
}

.errors { display: block; width: 7.25rem; margin: 0; }
dt { color: var(--muted-foreground); font-size: 0.75rem; white-space: nowrap; }
dd { margin: 0; font-weight: 600; white-space: nowrap; }
.miss { margin-bottom: 0.3rem; font-size: 1.4rem; line-height: 1.2; }

.no-loupe {
  flex: none;
  display: grid;
  place-items: center;
  width: 6rem;
  height: 6rem;
  border: 1px solid var(--border);
  border-radius: 50%;
  color: var(--method);
  font-size: 1.8rem;
}

.servos { display: grid; flex: 1 1 9rem; gap: 0.1rem; }
.servos button { margin-top: 0.3rem; }

.gauge { display: grid; grid-template-columns: 2.6rem 1fr 2.6rem; align-items: center; gap: 0.4rem; }
.gauge b { text-align: end; }
.servos:has(.servo-number) .gauge { grid-template-columns: 2.6rem 1fr 2.6rem 2.3rem; gap: 0.3rem; }
.servo-number { border-radius: 0.3rem; background: var(--casing); color: var(--ink); text-align: center; }
.gauge.at-range-end { --method: var(--blocked); color: var(--blocked); }
.track { position: relative; height: 4px; border-radius: 2px; background: var(--casing); }
.needle {
  position: absolute;
  top: -4px;
  width: 6px;
  height: 12px;
  margin-left: -3px;
  border-radius: 3px;
  background: var(--method);
}

@media (width < 72rem) {
  .servos:has(.servo-number) { flex-basis: 11.5rem; }
}

@media (width >= 72rem) and (height < 62rem) {
  .readout { padding-block: 0.3rem; }
}
