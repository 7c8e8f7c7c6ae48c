@import "stet/look";

@palette { color: #b8402f; gray: warm }

/* The garden is at noon in light mode, and under the moon in dark mode. */
:root {
  --font-heading: "Iowan Old Style", "Palatino Linotype", Palatino, Georgia, "Liberation Serif", serif;
  --radius: 0.7rem;

  --paper: light-dark(#fbf6ea, #1b1d29);
  --sheet: light-dark(#fffdf8, #272a3a);
  --sky-high: light-dark(#bfe2f3, #232a52);
  --sky-low: light-dark(#f4f6e6, #5a6090);
  --sun: light-dark(#ffe9a3, #b9bdd6);
  --cloud: light-dark(#ffffffb8, #ffffff12);
  --hill: light-dark(#d3e6bd, #44597a);
  --grass: light-dark(#b3d495, #35555e);
  --grass-deep: light-dark(#7fb069, #24424a);
  --wood: light-dark(#bd8f62, #85654a);
  --peg: #ecc995;
  --rope: light-dark(#8a7358, #cdbfa6);
  --thread: light-dark(#d6452f, #ff9b82);
  --pin: #cf3527;
  --covered: light-dark(#2c7a57, #7fd6a8);
  --outline: light-dark(#3d3440, #14131c);
}

html, body { background: var(--paper) }

.page-width { width: min(100% - 2rem, 78rem); margin-inline: auto }

h2 { font: italic 600 1.5rem/1.2 var(--font-heading) }
