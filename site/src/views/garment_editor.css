.choices { display: grid; gap: 0.7rem }
.swatches { display: flex; flex-flow: row wrap; gap: 0.35rem }

.swatches input {
  appearance: none;
  width: 1.65rem;
  height: 1.65rem;
  margin: 0;
  border: 1px solid rgb(128 120 120 / 0.6);
  border-radius: 50%;
  background-image: none;
  cursor: pointer;
}

.swatches input:checked { box-shadow: 0 0 0 2px var(--sheet), 0 0 0 4px var(--primary) }
.swatches input:focus-visible { outline-offset: 5px }

@media (forced-colors: active) {
  .swatches { gap: 0.6rem }
  .swatches input { forced-color-adjust: none; border-color: CanvasText; outline-color: CanvasText }
  .swatches input:checked { box-shadow: 0 0 0 2px Canvas, 0 0 0 5px Highlight }
  .swatches input:focus-visible { outline-offset: 6px }
}
