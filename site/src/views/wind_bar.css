.wind-bar {
  position: sticky;
  z-index: 5;
  top: 0.5rem;
  bottom: 0.5rem;
  display: grid;
  grid-template-columns: auto minmax(0, 1fr) auto;
  align-items: center;
  gap: 0.15rem 2rem;
  margin-top: -1.5rem;
  padding: 0.5rem 1.25rem 0.7rem;
  border: 1px solid var(--border);
  border-radius: 1.1rem;
  background: var(--sheet);
  box-shadow: 0 6px 24px rgb(40 40 20 / 0.16);
}

p { margin: 0 }

.figures {
  display: flex;
  gap: 1rem;
  font-size: 0.85rem;
  font-variant-numeric: tabular-nums lining-nums;
}

.figures p { min-width: 8.6rem; color: var(--muted-foreground) }

.figures strong {
  display: block;
  font: 600 2.6rem/1.1 var(--font-heading);
  font-variant-numeric: lining-nums;
  color: var(--foreground);
}

.figures .covered strong { color: var(--covered) }
.figures .no-days { align-self: center; font-weight: 700; color: var(--foreground) }

.dial {
  display: grid;
  grid-template-columns: auto auto minmax(0, 1fr) auto;
  align-items: end;
  gap: 0.25rem 0.6rem;
}

.dial button { border-radius: 50% }

.wind-name {
  grid-column: 1 / 3;
  display: flex;
  align-items: center;
  gap: 0.4rem;
  font-weight: 700;
  white-space: nowrap;
}

.forecast {
  grid-column: 3 / 5;
  overflow: hidden;
  text-align: end;
  text-overflow: ellipsis;
  white-space: nowrap;
  color: var(--muted-foreground);
}

/* The bars are inset by half of the thumb, so that each one stands over its own notch. */
.track { --thumb: 1.6rem; grid-column: 2 / 4; position: relative; height: 3.9rem }
.bars { position: absolute; inset: 0 calc(var(--thumb) / 2) 1.55rem }

.bars span {
  position: absolute;
  bottom: 0;
  width: min(0.8rem, 72% / var(--notches));
  translate: -50%;
  border-radius: 3px 3px 0 0;
  background: color-mix(in srgb, var(--covered) 45%, transparent);
  transition: height 0.3s;
}

.bars .passed { background: color-mix(in srgb, var(--muted-foreground) 22%, transparent) }
.bars .current { background: var(--covered) }

/* The slider lies over the bars too, so that a press on one of them sets the wind. */
input {
  position: absolute;
  inset: 0;
  width: 100%;
  height: 100%;
  margin: 0;
  padding: 2.3rem 0 0;
  appearance: none;
  overflow: visible;
  background: none;
  cursor: ew-resize;
}

input:disabled { cursor: default; opacity: 0.4 }
input::-webkit-slider-runnable-track { height: 6px; border-radius: 3px; background: var(--rope) }
input::-moz-range-track { height: 6px; border-radius: 3px; background: var(--rope) }

input::-webkit-slider-thumb {
  appearance: none;
  width: var(--thumb);
  height: var(--thumb);
  margin-top: calc(3px - var(--thumb) / 2);
  border: 3px solid white;
  border-radius: 50%;
  background: var(--pin);
  box-shadow: 0 1px 5px rgb(0 0 0 / 0.45);
}

input::-moz-range-thumb {
  box-sizing: border-box;
  width: var(--thumb);
  height: var(--thumb);
  border: 3px solid white;
  border-radius: 50%;
  background: var(--pin);
  box-shadow: 0 1px 5px rgb(0 0 0 / 0.45);
}

.goals { display: grid; grid-template-columns: repeat(3, 1fr); gap: 0.4rem }
.goals p { grid-column: 1 / -1; font-size: 0.85rem; color: var(--muted-foreground) }

.goals button {
  border: 1px solid var(--covered);
  background: none;
  color: var(--covered);
  font-weight: 700;
}

.goals button:enabled:is(:hover, [aria-pressed="true"]) {
  background: var(--covered);
  color: var(--sheet);
}

@media (width < 66rem) {
  .wind-bar {
    grid-template-columns: minmax(0, 1fr) auto;
    gap: 0.3rem 0.5rem;
    padding: 0.5rem 0.75rem;
  }

  .dial { grid-column: 1 / -1; grid-row: 3 }
  .figures strong { font-size: 1.7rem }
}

/* On a phone the bar has to leave room for what it changes. */
@media (width < 40rem) {
  .wind-bar { width: calc(100% - 1rem) }
  .figures { display: grid; gap: 0; font-size: 0.75rem }
  .figures p { min-width: 0 }
  .figures strong { display: inline; margin-inline-end: 0.2rem; font-size: 1.25rem }
  .goals { gap: 0.1rem 0.25rem }
  .goals p { font-size: 0.68rem }
  .goals button { min-height: 2rem; padding: 0 0.4rem; font-size: 0.8rem }
  .dial { gap: 0.1rem 0.4rem; font-size: 0.8rem }
  .wind-name { display: none }
  .forecast { grid-column: 1 / -1; text-align: center }
  .track { height: 3.1rem }
  input { padding-top: 1.5rem }
}

@media (height < 30rem), print {
  .wind-bar { position: relative; inset: auto }
}

@media (forced-colors: active) {
  .track { forced-color-adjust: none; --rope: CanvasText; --pin: Highlight; --covered: Highlight }
  .bars span { background: CanvasText }
  .bars .passed { background: GrayText }
  input { outline-color: Highlight }
}
