.yard {
  display: grid;
  grid-template-areas: "note" "lines" "luggage";
  gap: 0.4rem 1.25rem;
  padding-bottom: 2rem;
}

.note { grid-area: note }
.lines { grid-area: lines; align-self: end; z-index: 1 }
.luggage { grid-area: luggage; align-self: end; width: min(100%, 19rem); margin-inline: auto }

/* In a short window the yard narrows, so that it fits above the wind's bar. */
@media (width >= 48rem) {
  .yard {
    grid-template: "lines note" auto "lines luggage" 1fr / minmax(0, 3.15fr) minmax(0, 1fr);
    max-width: max(58rem, (100vh - 15rem) * 2.35);
  }

  /* Beside tall lines, the suitcase stays above the wind's bar until the lawn is scrolled up to it. */
  .luggage { position: sticky; bottom: 15rem }
}

@media (width >= 66rem) {
  .luggage { bottom: 10.5rem }
}

.afterword {
  display: grid;
  grid-template-columns: repeat(auto-fit, minmax(min(100%, 22rem), 1fr));
  gap: 1.4rem;
  padding-bottom: 2.5rem;
}

.afterword > :global(section) { padding-inline: 1.1rem }
.afterword h2 { margin: 0 }
.afterword ul { margin: 0.4rem 0 0; padding-inline-start: 1.1rem; color: var(--muted-foreground) }
