label {
  gap: 0.1rem;
  min-width: 0;
  color: var(--muted-foreground);
  font-size: 0.72rem;
  white-space: nowrap;
}

input {
  width: 100%;
  min-width: 0;
  padding-inline: 0.45rem;
  color: var(--foreground);
  font-size: 0.9rem;
  appearance: textfield;
}
input::-webkit-inner-spin-button { display: none; }
