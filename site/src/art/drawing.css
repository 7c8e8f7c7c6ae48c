.picture { display: block; width: 100%; overflow: visible }
.prints { position: absolute; width: 0; height: 0 }

.drawing { --stitch: rgb(50 40 45 / 0.45); stroke-linecap: round; stroke-linejoin: round }

/* At night a dark garment needs a pale edge to be seen at all. */
.drawing.on-dark { --stitch: rgb(255 255 255 / 0.42); --outline: light-dark(#3d3440, #8488a6) }

.cloth, .print, .trim { stroke: var(--outline); stroke-width: 1.5; fill-rule: evenodd }
.shade { fill: rgb(20 10 25 / 0.24) }
.trim { fill: #fffaf0 }
.seams { fill: none; stroke: var(--stitch); stroke-width: 1.2 }
.buttons { stroke: #d9b45f; stroke-width: 3.6 }

/* Laces and fringes reach past the cloth, where a pale stitch would vanish against the sky. */
.drawing:is([data-shape="sneakers"], [data-shape="heels"], [data-shape="flats"], [data-shape="scarf"]) {
  --stitch: var(--outline);
}

.ink-pale { color: rgb(255 252 244 / 0.88); fill: currentColor }
.ink-deep { color: rgb(38 52 96 / 0.72); fill: currentColor }
.petals { stroke: currentColor; stroke-width: 2.8; stroke-linecap: round }
