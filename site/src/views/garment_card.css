.about { display: grid; gap: 0.35rem; overflow-wrap: anywhere }
h3, h4, p { margin: 0 }
h3 { font: italic 600 1.25rem/1.2 var(--font-heading) }
h4 { margin-top: 0.4rem; font-size: 0.8rem }
.facts, small { color: var(--muted-foreground) }

.companions { display: grid; gap: 0.2rem; margin: 0; padding: 0; list-style: none }

.companions li {
  display: grid;
  grid-template-columns: 1.9rem 1fr auto;
  align-items: center;
  gap: 0.5rem;
}

footer { display: grid; grid-template-columns: 1fr auto; gap: 0.5rem; margin-top: 0.5rem }
.merge { display: grid; grid-column: 1 / -1 }
