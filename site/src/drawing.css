.drawing {
  display: block;
  width: 100%;
  height: 100%;
  margin-inline: auto;
  overflow: visible;
  user-select: none;
}

/* The colors are those of an export, which is for white paper. */
@media screen and (prefers-color-scheme: dark) {
  .drawing {
    filter: invert(0.92) hue-rotate(180deg);
  }
}

/* The arrow that has just moved grows toward its new target. */
@media (prefers-reduced-motion: no-preference) {
  #after .part-moved path:nth-of-type(1) {
    animation: grow 350ms ease-out;
  }

  #after .part-moved path:nth-of-type(2) {
    animation: appear 350ms step-end;
  }
}

@keyframes grow {
  from { stroke-dasharray: 0 1; }
  to { stroke-dasharray: 1 0; }
}

@keyframes appear {
  from { opacity: 0; }
}
