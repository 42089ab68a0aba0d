.guide { font-size: 0.83rem; }
ul { display: grid; gap: 0.15rem; margin: 0.5rem 0; padding: 0; list-style: none; }
li { display: grid; grid-template-columns: 1.6rem 1fr; align-items: center; gap: 0.6rem; margin: 0; }

.swatch-start { height: 5px; border-radius: 3px; background: var(--casing-edge); }
.swatch-next { height: 10px; border-radius: 5px; background: var(--both-methods); opacity: 0.3; }
.swatch-solution { height: 7px; border-radius: 4px; background: var(--goal); opacity: 0.4; }
.swatch-made { border-top: 2px solid var(--ink); }
.swatch-blocked { border-top: 2px dashed var(--blocked); }
.swatch-error { border-top: 2px dotted var(--ink); }
.swatch-missed::before { content: "✕"; display: block; color: var(--blocked); font-weight: 700; text-align: center; }
.swatch-path { height: 10px; border: 1.5px solid var(--ink); border-radius: 50%; }
.swatch-region { height: 14px; border-radius: 4px; background: var(--goal); opacity: 0.15; }

.swatch-range_end, .swatch-exact, .swatch-rounded {
  justify-self: center;
  aspect-ratio: 1;
  border-radius: 50%;
}
.swatch-range_end { width: 16px; border: 3px solid var(--blocked); }
.swatch-exact { width: 12px; border: 1px solid var(--ink); }
.swatch-rounded { width: 8px; background: var(--both-methods); }
