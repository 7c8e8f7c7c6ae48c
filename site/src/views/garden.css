.garden {
  position: relative;
  isolation: isolate;
  overflow: clip;
  background: linear-gradient(var(--sky-high), var(--sky-low) 85%);
}

.sky, .hills { position: absolute; z-index: -1; left: 0; width: 100% }
.sky { top: 0; height: 27rem }
.hills { bottom: 0; height: 15rem }

.sun { fill: var(--sun); stroke: var(--sun); stroke-width: 36; stroke-opacity: 0.25 }
.cloud { fill: var(--cloud) }
.far { fill: var(--hill) }
.near { fill: var(--grass) }
