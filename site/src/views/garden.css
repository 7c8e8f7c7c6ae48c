.garden {
  position: relative;
  isolation: isolate;
  overflow: clip;
  background: linear-gradient(var(--sky-high), var(--sky-low) 85%);
}

.sky, .hills { position: absolute; z-index: -1; left: 0; width: 100% }
.sky { top: 0; height: 27rem }
.hills { bottom: 0; height: 15rem; background: linear-gradient(transparent 14rem, var(--grass) 0) }

/* Here the suitcase lies below the lines, so the lawn has to reach up past it to the posts. */
@media (width < 48rem) {
  .hills { box-sizing: content-box; padding-bottom: 31rem }
}

.sun { fill: var(--sun); stroke: var(--sun); stroke-width: 36; stroke-opacity: 0.25 }
.cloud { fill: var(--cloud) }
.far { fill: var(--hill) }
.near { fill: var(--grass) }

.streak {
  position: absolute;
  z-index: -1;
  width: min(22rem, 50%);
  fill: none;
  stroke: light-dark(white, #ffffff70);
  stroke-width: 3;
  stroke-linecap: round;
  stroke-opacity: calc(0.4 + var(--wind));
  opacity: 0;
}

@media (prefers-reduced-motion: no-preference) {
  .windy .streak { animation: streak 2.6s linear infinite }
}

@keyframes streak {
  from { transform: translateX(-50%) }
  50% { opacity: 1 }
  to { transform: translateX(110%) }
}
