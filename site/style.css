@import "stet/look";

@palette { color: #a8432c; gray: warm }

/* An atlas is printed on paper, so the page stays light on any device. */
:root {
  color-scheme: light;
  --paper: #fbf7ea;
  --background: light-dark(#fffdf6, #1c1917);
  --ink: #3b3326;
  --rule: #3b33262e;
  --road: #fffefa;
  --odd: #b44a30;
  --even: #38678c;
  --highlight: #ffd866;
  --font-heading: "Iowan Old Style", "Palatino Linotype", Palatino, Georgia, "Liberation Serif", serif;
  --font-sans: "Helvetica Neue", Arial, "Liberation Sans", sans-serif;
  --radius: 6px;
}

body { background: var(--paper); color: var(--ink) }

.page { display: grid; grid-template: minmax(0, 1fr) / minmax(0, 1fr) auto; height: 100dvh }
.drawing-room { display: grid; grid-template: auto minmax(0, 1fr) auto / minmax(0, 1fr) }

.toolbar {
  display: flex;
  flex-wrap: wrap;
  align-items: center;
  gap: 4px 16px;
  padding: 8px 12px;
  border-bottom: 1px solid var(--rule);
}

@media (max-width: 56rem) {
  .page { display: block; height: auto }
  .drawing-room { height: 84svh; min-height: 22rem }
  .toolbar { gap: 2px 0; padding: 6px 8px }
}

/* Renumber's question is taller than the hint, and mustn't squeeze the map. */
@media screen and (max-width: 56rem) {
  .drawing-room:has(#board section) { height: calc(84svh + 5rem); min-height: 26rem }
}

@media print {
  .page { display: flex; flex-direction: column; height: auto }
  .drawing-room { display: block; height: auto }
  .toolbar, dialog { display: none }
}
