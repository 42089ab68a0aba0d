.transport {
  position: sticky;
  top: 0.25rem;
  z-index: 2;
  display: flex;
  flex-wrap: wrap;
  align-items: center;
  justify-content: center;
  gap: 0.25rem 0.75rem;
  padding: 0.35rem 0.5rem;
}

.stride-controls { display: flex; gap: 0.35rem; }
select { width: 8rem; }
.walk { min-width: 5.2rem; }
.buttons { display: flex; justify-content: center; gap: 0.15rem; }
.primary { min-width: 5.5rem; }
label { margin-inline-end: 0.5rem; }
input[type="range"] { flex: 1 1 4rem; width: auto; min-width: 0; }
.count { min-width: 7.5rem; margin: 0; font-weight: 600; text-align: end; }

@media (width < 46rem) {
  .buttons { width: 100%; }
}

/* A touch screen's buttons are larger, and would make a narrow phone scroll sideways. */
@media (width < 24rem) {
  .buttons { gap: 0; }
  .buttons button { padding-inline: 0.25rem; }
  .primary { min-width: 4.75rem; }
}
