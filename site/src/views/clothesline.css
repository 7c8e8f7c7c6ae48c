.clothesline { position: relative }
.clothesline > svg { display: block; width: 100%; overflow: visible }

.post { fill: var(--wood); stroke: var(--outline); stroke-width: 1.3 }
.tuft { fill: var(--grass-deep) }
.rope { fill: none; stroke: var(--rope); stroke-width: 2; stroke-linecap: round; stroke-linejoin: round }

.thread {
  fill: none;
  stroke: var(--thread);
  stroke-linecap: round;
  opacity: 0.55;
  transition: d 0.6s, opacity 0.3s;
}

.place { position: absolute; translate: -50% -3%; transition: left 0.6s, top 0.6s }

.pegs { position: absolute; inset: 0; overflow: visible; pointer-events: none }
.peg { fill: var(--peg); stroke: var(--outline); stroke-width: 1; stroke-linejoin: round }
.pinned .peg, .pin circle { fill: var(--pin) }
.pin circle { stroke: white; stroke-width: 2 }
.pin path { fill: none; stroke: white; stroke-width: 1.8; stroke-linecap: round; stroke-linejoin: round }
