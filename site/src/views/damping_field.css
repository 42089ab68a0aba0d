.damping {
  position: relative;
  display: grid;
  grid-template-columns: 1fr 4rem;
  align-items: center;
  gap: 0.4rem;
}
