label {
  gap: 0.1rem;
  min-width: 0;
  color: var(--muted-foreground);
  font-size: 0.72rem;
  white-space: nowrap;
}

input {
  width: 100%;
  min-width: 0;
  padding-inline: 0.45rem;
  color: var(--foreground);
  font-size: 0.9rem;
  appearance: textfield;
}
input::-webkit-inner-spin-button { display: none; }

/* It floats under the field's row, so that it doesn't move whatever is being clicked next. That row
   has to have `position: relative`. */
[role="alert"] {
  position: absolute;
  inset: 3.6rem 0 auto;
  z-index: 1;
  margin: 0;
  padding: 0.3rem 0.6rem;
  border-radius: 0.4rem;
  background: var(--blocked);
  color: var(--paper);
  font-size: 0.8rem;
  cursor: pointer;
}
