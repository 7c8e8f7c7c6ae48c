/* In a layer of its own, its hundreds of drawings aren't painted again as the clothes above move. */
.calendar { padding-top: 1.1rem; will-change: transform }
header { display: flex; flex-wrap: wrap; align-items: center; gap: 0.25rem; margin-bottom: 0.4rem }
h2 { margin: 0 0.75rem 0 0 }
header p { margin: 0.3rem auto 0 0; color: var(--muted-foreground) }

.legend {
  display: flex;
  flex-wrap: wrap;
  gap: 0.2rem 1rem;
  margin: 0 1rem 0 0;
  padding: 0;
  list-style: none;
  font-size: 0.85rem;
  color: var(--muted-foreground);
}

.legend li { display: flex; align-items: center; gap: 0.35rem }
.legend .day { width: 1rem; aspect-ratio: 1; border-radius: 4px }

.months { display: grid; grid-template-columns: repeat(4, minmax(0, 1fr)); gap: 1rem 1.4rem }
h3 { display: flex; align-items: baseline; gap: 0.6rem; margin: 0 0 0.3rem; font-size: 1.05rem }
h3 small { font: 700 0.8rem var(--font-sans); color: var(--covered) }

.days { display: grid; grid-template-columns: repeat(7, minmax(0, 1fr)); gap: 3px }
.weekday { overflow: hidden; font-size: 0.7rem; text-align: center; color: var(--muted-foreground) }

.day {
  position: relative;
  display: grid;
  align-items: end;
  aspect-ratio: 5 / 6.6;
  padding: 0 1px 2px;
  border: 1px solid transparent;
  border-radius: 7px;
  transition: background-color 0.3s, border-color 0.3s;
}

.date {
  position: absolute;
  top: 2px;
  left: 3px;
  font-size: 0.65rem;
  line-height: 1;
  color: var(--muted-foreground);
}

.covered {
  border-color: light-dark(#9ccaa0, #5c9c7e);
  background-color: light-dark(#d8edcf, #47796a);
}

.covered .date { color: var(--foreground) }
.blank { border: 1px dashed color-mix(in srgb, var(--muted-foreground) 35%, transparent) }

.lost {
  background: repeating-linear-gradient(135deg, transparent 0 4px, color-mix(in srgb, var(--muted-foreground) 22%, transparent) 4px 5px);
}

.lost :global(.figure) { filter: grayscale(1); opacity: 0.65 }
.uncounted { background-color: light-dark(#e3e4ee, #34374d) }
.uncounted :global(.figure) { scale: 0.62; opacity: 0.75 }
.lit { border-color: var(--thread); box-shadow: 0 0 0 1px var(--thread) }
button.day { width: 100%; min-width: 0; min-height: 0 }
button.day:enabled:hover { box-shadow: 0 0 0 2px var(--foreground) }
button.day:disabled { border-color: transparent; opacity: 0.55 }
.day[aria-current] { border: 2px solid var(--foreground) }

@media (width < 68rem) {
  .months { grid-template-columns: repeat(2, minmax(0, 1fr)) }
}

@media (width < 36rem) {
  .months { grid-template-columns: minmax(0, 1fr) }
  .legend { order: 1; width: 100%; margin: 0 }
}

/* A contrast theme has few colors, so the kinds of day differ by their edges and their fills. */
@media (forced-colors: active) {
  .day {
    forced-color-adjust: none;
    --foreground: CanvasText;
    --muted-foreground: CanvasText;
    --thread: LinkText;
    --edge: 1px solid CanvasText;
    background: Canvas;
    outline-color: Highlight;
  }

  .covered { --edge: 3px solid Highlight }
  .lost { background: repeating-linear-gradient(135deg, Canvas 0 6px, CanvasText 6px 7px) }
  .lost :global(.figure) { opacity: 1 }
  .uncounted { background: color-mix(in srgb, CanvasText 45%, Canvas) }
  .blank { --edge: 1px dashed CanvasText }
  .day, .day[aria-current] { border: var(--edge) }
  .lit { box-shadow: 0 0 0 3px var(--thread) }

  .date { z-index: 1; top: 1px; left: 1px; padding: 1px 2px; border-radius: 3px; background: Canvas }
  .day[aria-current] .date { background: CanvasText; color: Canvas; font-weight: 700 }
}
