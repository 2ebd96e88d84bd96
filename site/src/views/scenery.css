.shadow { fill: #3b33261f; stroke: none }

.house, .tree, .building { stroke: var(--ink); stroke-width: 1.1; stroke-linejoin: round }

.odd .roof { fill: var(--odd) }
.even .roof { fill: var(--even) }
.waiting { stroke-dasharray: 3 2 }
.waiting .roof, .waiting .stone { fill: var(--paper) }
.house .wall { fill: #fffaec }

.house text {
  fill: var(--ink);
  stroke: none;
  font: 700 13.5px var(--font-sans);
  text-anchor: middle;
  dominant-baseline: central;
}
.house text.long { font-size: 10.5px; letter-spacing: -0.5px }

.trunk { stroke: #6b4e31; stroke-width: 2.6 }
.leaves { fill: #8fb665; stroke: #46632f }
.needles { fill: #5d9160; stroke: #335637 }

.wall { fill: #f6ead0 }
.stone { fill: #cfc9bb }
.canvas { fill: white }
.tiles { fill: var(--odd) }
.slates { fill: #66727e }
.thatch { fill: #dcb55e }
.door { fill: var(--ink) }

@media (prefers-reduced-motion: no-preference) {
  .sprout { animation: sprout 180ms ease-out }
}

@keyframes sprout {
  from { scale: 0.5 }
}
