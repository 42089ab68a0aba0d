.editor {
  grid-area: editor;
  display: grid;
  grid-template-columns: repeat(auto-fit, minmax(16rem, 1fr));
  grid-template-rows: auto 1fr;
  align-items: start;
  gap: 1.1rem 2rem;
}

/* On a laptop, the damping and the servos' fold stay in sight below the footholds' buttons. */
@media (width >= 72rem) and (height < 62rem) {
  .editor { row-gap: 0.6rem; padding-block: 0.5rem; }
}
