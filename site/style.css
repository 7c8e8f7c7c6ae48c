@import "stet/look";

@palette { color: #b8402f; gray: neutral }

/* The garden is at noon in light mode, and under the moon in dark mode. */
:root {
  --font-heading: "Iowan Old Style", "Palatino Linotype", Palatino, Georgia, "Liberation Serif", serif;
  --radius: 0.7rem;

  --paper: light-dark(#fbf6ea, #1b1d29);
  --sheet: light-dark(#fffdf8, #272a3a);
  --tile-paper: light-dark(#f7f1e3, #454a66);
  --sky-high: light-dark(#bfe2f3, #232a52);
  --sky-low: light-dark(#f4f6e6, #5a6090);
  --sun: light-dark(#ffe9a3, #b9bdd6);
  --cloud: light-dark(#ffffffb8, #ffffff12);
  --hill: light-dark(#d3e6bd, #44597a);
  --grass: light-dark(#b3d495, #35555e);
  --grass-deep: light-dark(#7fb069, #24424a);
  --wood: light-dark(#bd8f62, #85654a);
  --peg: #ecc995;
  --rope: light-dark(#8a7358, #cdbfa6);
  --thread: light-dark(#d6452f, #ff9b82);
  --pin: #cf3527;
  --covered: light-dark(#2c7a57, #7fd6a8);
  --outline: light-dark(#3d3440, #14131c);
}

html, body { background: var(--paper) }

.page-width { width: min(100% - 2rem, 78rem); margin-inline: auto }

h2 { font: italic 600 1.5rem/1.2 var(--font-heading) }

/* Both editors have a preview beside tiles to pick from, and buttons that stay in sight. */
dialog.editor {
  width: min(100% - 1rem, 54rem);
  max-width: none;
  max-height: calc(100dvh - 1rem);
  padding: 1.1rem 1.25rem 0;
  background: var(--sheet);
}

.editor h2 { margin: 0 0 0.6rem }
.editor form { display: block; max-width: none }

.editor-body {
  display: grid;
  grid-template-columns: 11rem minmax(0, 1fr);
  align-items: start;
  gap: 1.25rem;
  padding-bottom: 1rem;
}

.editor fieldset { min-width: 0; margin: 0; padding: 0; border: 0 }
.editor legend { margin-bottom: 0.25rem; padding: 0; font-size: 0.9rem; font-weight: 600 }

.editor footer {
  position: sticky;
  bottom: 0;
  display: flex;
  flex-wrap: wrap;
  justify-content: end;
  gap: 0.5rem;
  padding-block: 0.8rem;
  background: var(--sheet);
}

.editor footer .alert { flex: 0 0 100%; margin: 0; overflow-wrap: anywhere }
.editor footer .aside { margin-inline-end: auto }

.preview {
  position: sticky;
  top: 0;
  margin: 0;
  padding: 1.1rem;
  border-radius: 1rem;
  background: linear-gradient(var(--sky-high), var(--sky-low));
}

.preview figcaption {
  margin-top: 0.6rem;
  font: italic 600 1.05rem/1.25 var(--font-heading);
  color: var(--foreground);
  text-align: center;
  overflow-wrap: anywhere;
}

.tiles {
  display: grid;
  grid-template-columns: repeat(auto-fill, minmax(var(--tile, 4.1rem), 1fr));
  gap: 0.25rem;
}

label.tile {
  position: relative;
  display: flex;
  flex-direction: column;
  align-items: center;
  gap: 0.1rem;
  padding: 0.35rem 0.1rem 0.2rem;
  border: 2px solid transparent;
  border-radius: 0.6rem;
  background: var(--tile-paper);
  font-size: 0.72rem;
  font-weight: 400;
  line-height: 1.15;
  text-align: center;
  overflow-wrap: anywhere;
}

.tile svg.picture { width: 2.7rem; height: 2.7rem; pointer-events: none }

.tile input {
  position: absolute;
  inset: 0;
  width: 100%;
  height: 100%;
  margin: 0;
  opacity: 0;
  cursor: pointer;
}

label.tile:hover { border-color: var(--border) }

label.tile:has(:checked) {
  border-color: var(--primary);
  background: color-mix(in srgb, var(--primary) 14%, var(--tile-paper));
}

label.tile:has(:focus-visible) { outline: 2px solid var(--ring); outline-offset: 1px }

/* A contrast theme drops the tint of a picked tile, so each shows its own tick. */
@media (forced-colors: active) {
  .tile input { inset: 2px auto auto 2px; width: 0.9rem; height: 0.9rem; opacity: 1 }
  label.tile:not(:hover) { border-color: Canvas }
  label.tile:has(input:checked) { border-color: Highlight }
}

@media (width < 40rem) {
  .editor-body { grid-template-columns: minmax(0, 1fr); gap: 0.75rem }

  .preview {
    position: static;
    display: grid;
    grid-template-columns: 4.5rem 1fr;
    align-items: center;
    padding: 0.6rem 1rem;
  }
}

/* A question may quote a nickname that's one long word. */
dialog.confirm { overflow-wrap: anywhere }

/* Whatever takes the focus scrolls clear of the wind's bar. */
.garment, .day, .entry { scroll-margin-block: 13rem }
