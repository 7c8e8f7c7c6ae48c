.day-editor {
  /* If it were centered, the search box would jump about as its tiles came and went. */
  margin-top: 0.5rem;

  /* Messages start below the date, which can take two lines on a small phone. */
  --messages-top: 4rem;
}

@media (width < 24rem) {
  .day-editor { --messages-top: 5.75rem }
}

.choices { display: grid; gap: 0.7rem }
.picker { --tile: 4.4rem; gap: 0 }
.favorites { --tile: 2.5rem; grid-template-columns: repeat(7, minmax(0, 4rem)) }
.favorites button { padding: 0 0.3rem 0.3rem; border-radius: 0.6rem; background: var(--tile-paper) }
.favorites button:hover { box-shadow: 0 0 0 2px var(--border) }

.occasions { display: flex; flex-flow: row wrap; gap: 0.25rem }

.occasions label {
  gap: 0.35rem;
  padding: 0.4rem 0.55rem;
  border-radius: 0.6rem;
  background: var(--tile-paper);
  font-size: 0.85rem;
}

.finder { display: grid; grid-template-columns: minmax(0, 1fr) auto; gap: 0.5rem }
.no-match { margin: 0.8rem 0 0; color: var(--muted-foreground); overflow-wrap: anywhere }
h3 { margin: 0.6rem 0 0.2rem; font-size: 0.8rem; color: var(--muted-foreground) }

figcaption small { display: block; margin-top: 0.5rem; font: 0.8rem/1.3 var(--font-sans) }
