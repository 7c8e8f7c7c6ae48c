.clothesline { position: relative }
.clothesline > svg { display: block; width: 100%; overflow: visible }

.post { fill: var(--wood); stroke: var(--outline); stroke-width: 1.3 }
.tuft { fill: var(--grass-deep) }

.rope {
  fill: none;
  stroke: var(--rope);
  stroke-width: 2;
  stroke-linecap: round;
  stroke-linejoin: round;
}

.rope.slack { stroke-width: 1.5; opacity: 0.6 }

.thread {
  fill: none;
  stroke: var(--thread);
  stroke-linecap: round;
  opacity: 0.55;
  transition: d 0.6s, opacity 0.3s;
}

.place { position: absolute; translate: -50% -3%; transition: left 0.6s, top 0.6s }

.pegs { position: absolute; inset: 0; overflow: visible; pointer-events: none }
.peg { fill: var(--peg); stroke: var(--outline); stroke-width: 1; stroke-linejoin: round }
.pinned .peg, .pin circle { fill: var(--pin) }
.pin circle { stroke: white; stroke-width: 2 }

.pin path {
  fill: none;
  stroke: white;
  stroke-width: 1.8;
  stroke-linecap: round;
  stroke-linejoin: round;
}

.thread.lit { opacity: 1; stroke-width: 3.5 }
.thread.snapped { opacity: 0 }

/* Each garment's --quirk, from 0 to 9, keeps it from moving in step with its neighbors. */
.garment {
  display: block;
  width: 100%;
  padding: 0;
  background: none;
  cursor: pointer;
  transition: translate 0.7s ease-out, rotate 0.7s ease-out, opacity 0.3s;
}

.garment :global(.picture) {
  transform-origin: 50% 3%;
  --lean: calc(var(--wind) * 13deg);
  --swing: calc(1.2deg + var(--wind) * 7deg);
}

.garment:is(:hover, [aria-expanded="true"]) :global(.picture) { filter: drop-shadow(0 0 4px white) }
.garment.next :global(.picture) { --swing: calc(1.2deg + min(var(--wind) * 200deg, 13deg)) }

.garment.blown {
  translate: 60vw calc(-8rem - var(--quirk) * 2rem);
  rotate: calc(var(--quirk) * 70deg - 400deg);
  opacity: 0;
  transition: translate 1.2s cubic-bezier(0.5, 0, 0.9, 0.6), rotate 1.2s ease-in, opacity 0.4s 0.8s;
}

@media (prefers-reduced-motion: no-preference) {
  .garment:not(.blown) :global(.picture) {
    animation: sway calc(1.1s + var(--quirk) * 0.07s) calc(var(--quirk) * -0.4s) ease-in-out infinite alternate;
  }
}

@media (prefers-reduced-motion: reduce) {
  .garment.blown { translate: none; rotate: none; transition: opacity 0.3s }
  .place, .thread { transition: none }
}

@keyframes sway {
  from { transform: skewX(calc(var(--lean) - var(--swing))) }
  to { transform: skewX(calc(var(--lean) + var(--swing))) scaleY(calc(1 - var(--wind) * 0.06)) }
}

.first-steps {
  position: absolute;
  top: 45%;
  left: 50%;
  width: min(22rem, 76%);
  padding: 1.25rem;
  translate: -50% -50%;
  border-radius: 1.1rem;
  background: var(--sheet);
  box-shadow: 0 6px 24px rgb(40 40 20 / 0.16);
  text-align: center;
}

.first-steps p { margin: 0.4rem 0 0.9rem }
