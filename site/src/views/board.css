.board { position: relative; min-height: 0 }

#map {
  position: absolute;
  width: 100%;
  height: 100%;
  cursor: crosshair;
  touch-action: none;
  user-select: none;
  -webkit-user-select: none;
}

#map.looking { cursor: pointer }
#map:focus-visible { outline-offset: -3px }

/* What's under the pointer is redrawn during a stroke, so only the map itself takes events. */
.drawing { pointer-events: none }

.cursor { fill: #38678c1a; stroke: var(--even); stroke-width: 2 }
.cursor.erasing { fill: #b44a3033; stroke: var(--odd) }
