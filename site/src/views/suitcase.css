.suitcase { display: block; width: 100%; overflow: visible }

.shadow { fill: rgb(20 50 20 / 0.18) }
.leather, .brass, .tag path { stroke: var(--outline); stroke-width: 1.4; stroke-linejoin: round }
.leather { fill: #a85c38 }
.leather.side { fill: #7d4229 }
.stitching { fill: none; stroke: #f0cfa0; stroke-dasharray: 5 4 }
.lining { fill: light-dark(#e9d9bd, #b9a98f); stroke: rgb(70 35 15 / 0.4); stroke-width: 3 }
.brass { fill: #e2bb5d }
.tag path { fill: #fffaf0 }
.tag .string { fill: none }
.tag text { font: italic 600 14px var(--font-heading); fill: #3d3440; text-anchor: middle }

.packed { transform: translate(var(--x), var(--y)) scale(var(--size)); transition: transform 0.4s }

.stowed, .folding {
  transform: rotate(var(--tilt)) scale(1.1) translate(-50px, -46px);
  transition: transform 0.25s;
}

.bundle { opacity: 0; transition: opacity 0.15s }
.panel-left, .panel-right, .panel-hem { transition: transform 0.2s }
.panel-left { transform-origin: 29px 0 }
.panel-right { transform-origin: 71px 0 }
.panel-hem { transform-origin: 0 50px }

/* When its --turn comes, a garment folds one sleeve, the other, and its hem, and then lies straight. */
.settled .panel-left { transform: scaleX(0); transition: transform 0.25s var(--turn) }
.settled .panel-right { transform: scaleX(0); transition: transform 0.25s calc(var(--turn) + 0.2s) }
.settled .panel-hem { transform: scaleY(0); transition: transform 0.3s calc(var(--turn) + 0.4s) }
.settled .bundle { opacity: 1; transition: opacity 0.3s calc(var(--turn) + 0.4s) }

.settled .panel-front :global(:is(.cloth, .print)) {
  opacity: 0;
  transition: opacity 0.2s calc(var(--turn) + 0.7s);
}

.settled .folding {
  transform: rotate(0deg) scale(1.68) translate(-51px, -27px);
  transition: transform 0.35s calc(var(--turn) + 0.65s);
}

.settled .stowed {
  transform: rotate(0deg) scale(1) translate(-50px, -42px);
  transition: transform 0.35s var(--turn);
}

.crammed:not(.settled) g { transition: none }

@media (prefers-reduced-motion: reduce) {
  .suitcase g { transition: none !important }
}
