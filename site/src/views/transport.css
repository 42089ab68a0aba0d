.transport {
  position: sticky;
  top: 0.25rem;
  z-index: 2;
  display: flex;
  flex-wrap: wrap;
  align-items: center;
  justify-content: center;
  gap: 0.25rem 1rem;
  padding: 0.35rem 0.5rem;
}

.buttons { display: flex; gap: 0.15rem; }
.primary { min-width: 5.5rem; }
label { margin-inline-end: 0.5rem; }
input[type="range"] { flex: 1 1 9rem; width: auto; }
.count { min-width: 7.5rem; margin: 0; font-weight: 600; text-align: end; }
