.editor {
  grid-area: editor;
  display: grid;
  grid-template-columns: repeat(auto-fit, minmax(16rem, 1fr));
  grid-template-rows: auto 1fr;
  align-items: start;
  gap: 1.1rem 2rem;
}

section { display: grid; gap: 0.4rem; }
section:first-child { grid-row: span 2; }
p { margin: 0; color: var(--muted-foreground); font-size: 0.78rem; }
h3 { margin: 0 0 0.4rem; font-size: 0.9rem; }

.joint, .mounting {
  display: grid;
  grid-template-columns: 3rem 1.25fr 1fr 1fr;
  align-items: end;
  gap: 0.3rem 0.35rem;
  padding-block: 0.45rem 0.1rem;
  border-top: 1px solid var(--border);
}

/* It lies on the line above its joint, since a laptop has no height to spare. */
.narrowed {
  position: absolute;
  inset: -1px 0 auto auto;
  translate: 0 -50%;
  padding-inline: 0.4rem;
  border-radius: 0.3rem;
  background: var(--casing);
  color: var(--ink);
  font-size: 0.72rem;
  line-height: 1.25;
  white-space: nowrap;
}

.start-angle {
  grid-column: 1 / -1;
  display: flex;
  align-items: center;
  gap: 0.5rem;
  color: var(--muted-foreground);
  font-size: 0.72rem;
}
.start-angle input { flex: 1; min-width: 0; }
.start-angle b { width: 2.3rem; color: var(--foreground); font-size: 0.85rem; text-align: end; }
.three { display: grid; grid-template-columns: repeat(3, 1fr); gap: 0.35rem; }
.damping { display: grid; grid-template-columns: 1fr 4rem; align-items: center; gap: 0.4rem; }
.joint, .three, .damping, .mounting, .servo-settings { position: relative; }

details[open] + .when-folded { display: none; }
summary { font-size: 1rem; font-weight: 600; }
.mounting { grid-template-columns: 3rem 5rem 1fr; margin-top: 0.4rem; }
.mounting h3 { align-self: center; margin: 1.2rem 0 0; }
.reversed { display: flex; align-self: stretch; align-items: center; padding: 1.2rem 0 0 0.5rem; }
.reversed input { margin-block: 0; }

.footholds { --gap: 0.2rem; }
.footholds button { padding-inline: 0.5rem; }
.origin { display: grid; grid-template-columns: 1fr auto; align-items: center; gap: 0.5rem; }

/* On a laptop, the damping and the servos' fold stay in sight below the footholds' buttons. */
@media (width >= 72rem) and (height < 62rem) {
  .editor { row-gap: 0.6rem; padding-block: 0.5rem; }
  summary { padding-block: 0.3rem; }
}
