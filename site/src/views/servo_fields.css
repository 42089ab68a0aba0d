.servo-settings { position: relative; }
details[open] + .when-folded { display: none; }
summary { font-size: 1rem; font-weight: 600; }
.mounting { grid-template-columns: 3rem 5rem 1fr; margin-top: 0.4rem; }
.mounting :global(h3) { align-self: center; margin: 1.2rem 0 0; }
.reversed { display: flex; align-self: stretch; align-items: center; padding: 1.2rem 0 0 0.5rem; }
.reversed input { margin-block: 0; }

/* On a laptop, the fold stays in sight below the other fields. */
@media (width >= 72rem) and (height < 62rem) {
  summary { padding-block: 0.3rem; }
}
