@import "stet/look";

@palette { color: #2f6690; gray: cool; buttons: ink }

:root {
  --desk: light-dark(#eceff3, #0c1117);
  --paper: light-dark(#f9fbfd, #111b27);
  --grid: light-dark(#1f4a7514, #9cc4ee14);
  --ink: light-dark(#1c2733, #e9eff6);
  --casing: light-dark(#e2e8ef, #2b3948);
  --casing-edge: light-dark(#93a2b3, #64788e);
  --goal: light-dark(#0c8050, #45d695);
  --blocked: light-dark(#d41f4d, #ff6b8b);
  --ccd: light-dark(#a36400, #f7b440);
  --dls: light-dark(#2a63d4, #72a7ff);
  --both-methods: linear-gradient(90deg, var(--ccd) 50%, var(--dls) 50%);
}

.ccd { --method: var(--ccd); }
.dls { --method: var(--dls); }

html, body { background: var(--desk); }
h1 { margin: 0; font-size: 1.45rem; letter-spacing: -0.02em; }
h2 { margin: 0; font-size: 1rem; }

.page {
  display: grid;
  grid-template: "masthead masthead" "editor main" "editor appendix" 1fr / 19rem minmax(0, 1fr);
  align-items: start;
  gap: 0.75rem;
  max-width: 104rem;
  margin: auto;
  padding: 0.75rem 1rem 2rem;
}

main { grid-area: main; display: grid; grid-template-columns: minmax(0, 1fr); gap: 0.75rem; }
.panels { display: grid; grid-template-columns: repeat(2, minmax(0, 1fr)); gap: 0.75rem; }

.appendix {
  grid-area: appendix;
  display: grid;
  grid-template-columns: minmax(0, 1fr) 20rem;
  gap: 0.75rem;
}

.tile {
  padding: 0.75rem 1rem;
  border: 1px solid var(--border);
  border-radius: 0.75rem;
  background: var(--card);
}

/* A stride that the browser wouldn't copy is given a row to a line. */
.toast { white-space: pre-line; }

/* A laptop's window is short, so the page tightens to keep the search's verdict in sight. The views
   that are in <main> have their own rules for the same sizes. */
@media (width >= 72rem) and (height < 62rem) {
  .page { row-gap: 0.4rem; padding-top: 0.4rem; }
  main, .panels { row-gap: 0.4rem; }

  /* In their usual corner they'd cover the verdict's buttons. */
  .toasts { --toasts-inset: auto auto 0.5rem 1rem; width: 19rem; }
}

@media (width < 72rem) {
  .page { grid-template: "masthead" "main" "editor" "appendix" / minmax(0, 1fr); }
}

@media (width < 46rem) {
  .page { padding-inline: 0.5rem; }
  .panels, .appendix { grid-template-columns: minmax(0, 1fr); }
}
