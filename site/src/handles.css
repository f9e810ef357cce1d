/* Chromium ignores touch-action on an inline element, which an SVG shape is by default. */
.handle {
  display: block;
  fill: transparent;
  cursor: grab;
  touch-action: none;
}

.handle:active {
  cursor: grabbing;
}

.landing {
  fill: #1d5fe022;
  stroke: #1d5fe0;
  stroke-dasharray: 5 4;
  stroke-width: 1.5;
  pointer-events: none;
}
