.three { position: relative; display: grid; grid-template-columns: repeat(3, 1fr); gap: 0.35rem; }
.footholds { --gap: 0.2rem; }
.footholds button { padding-inline: 0.5rem; }
.origin { display: grid; grid-template-columns: 1fr auto; align-items: center; gap: 0.5rem; }
