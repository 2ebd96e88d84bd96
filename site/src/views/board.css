.board { position: relative; display: grid; grid-template: minmax(0, 1fr) auto / minmax(0, 1fr); background: var(--paper) }

/* Its height is fixed, so that the map doesn't move under the pointer when the words change. */
.hint {
  display: flex;
  align-items: center;
  height: 3rem;
  margin: 0;
  padding: 0 8rem 4px 2rem;
  overflow: hidden;
  font: italic 1.15rem/1.15 var(--font-heading);
}

#map {
  width: 100%;
  height: 100%;
  cursor: crosshair;
  touch-action: none;
  user-select: none;
  -webkit-user-select: none;
}

#map.looking { cursor: pointer }
#map:focus { outline: none }
#map:focus-visible { outline: 2px solid #38678c88; outline-offset: -3px }

/* What's under the pointer is redrawn during a stroke, so only the map itself takes events. */
.drawing { pointer-events: none }

.cursor { fill: #38678c1a; stroke: var(--even); stroke-width: 2 }
.cursor.erasing { fill: #b44a3033; stroke: var(--odd) }

.mark-edge { fill: none; stroke: var(--ink); stroke-width: 8 }
.mark { fill: none; stroke: #ffc933; stroke-width: 5 }

@media (max-width: 32rem) {
  .hint { height: 3.6rem; padding: 0 9rem 0 0.75rem; font-size: 0.95rem }
}

@media screen {
  .drawing { transform: none }
}

@media print {
  .board { display: block }
  .board > :global(:not(svg)) { display: none }
  #map { height: auto; max-height: 100vh }
  #map:focus-visible { outline: none }
  .cursor, .mark, .mark-edge { display: none }
}
