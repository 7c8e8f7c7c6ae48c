.choices { display: grid; gap: 0.7rem }
.picker { --tile: 4.4rem }
.favorites { --tile: 2.5rem; grid-template-columns: repeat(7, minmax(0, 4rem)) }
.favorites button { padding: 0 0.3rem 0.3rem; border-radius: 0.6rem; background: var(--tile-paper) }
.favorites button:hover, .new:hover { box-shadow: 0 0 0 2px var(--border) }

.new {
  display: grid;
  place-content: center;
  justify-items: center;
  gap: 0.3rem;
  min-height: 4.6rem;
  border: 2px dashed var(--border);
  border-radius: 0.6rem;
  font-size: 0.72rem;
  line-height: 1.15;
  text-align: center;
  white-space: normal;
}

figcaption small { display: block; margin-top: 0.5rem; font: 0.8rem/1.3 var(--font-sans) }
