path { fill: none; stroke-linecap: round; stroke-linejoin: round }

.land { fill: #eeecd2 }
.woodland { stroke: #d5e0b2; stroke-width: 58 }
.shore { stroke: #6fa3b5; stroke-width: 41 }
.water { stroke: #b3d8e0; stroke-width: 38 }

.dots { stroke: #3b332630; stroke-width: 2.4 }
.margin { fill: none; stroke: var(--paper) }
.gridline { stroke: #3f6f9455; stroke-width: 1 }
.border { fill: none; stroke: var(--ink); stroke-width: 2 }

.reference {
  fill: var(--even);
  font: 700 15px var(--font-heading);
  text-anchor: middle;
  dominant-baseline: central;
}

.garden-paths { stroke: #cdbf9a; stroke-width: 6 }
.parapets { stroke: var(--ink); stroke-width: 35; stroke-linecap: butt }
.bridges { stroke: #d9cdb2; stroke-width: 32; stroke-linecap: butt }
.curbs { stroke: var(--ink); stroke-width: 25 }
.surface { stroke: var(--road); stroke-width: 22 }

.tint { stroke-width: 22 }
.tint-0 { stroke: #fde9d5 }
.tint-1 { stroke: #fff4c2 }
.tint-2 { stroke: #fde4e0 }
.tint-3 { stroke: #e2eefa }
.tint-4 { stroke: #e2f4e2 }
.tint-5 { stroke: #eee6f8 }

@media screen {
  .tint.chosen { stroke: #ffc933 }
}

.zebra path { stroke: var(--ink); stroke-width: 2.8; stroke-linecap: butt }
.zebra circle { fill: #f7a823; stroke: var(--ink); stroke-width: 0.8 }

.street-name {
  fill: var(--ink);
  stroke: #fffefa66;
  stroke-width: 2.5;
  stroke-linejoin: round;
  paint-order: stroke;
  font-family: var(--font-sans);
  font-weight: 700;
  letter-spacing: 0.04em;
  text-anchor: middle;
}
