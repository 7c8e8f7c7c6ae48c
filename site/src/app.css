.yard { display: grid; grid-template-columns: minmax(0, 1fr) 18.5rem; align-items: end; gap: 1.25rem; padding-bottom: 2rem }
.luggage { display: grid; gap: 0.4rem }

.afterword { display: grid; grid-template-columns: repeat(auto-fit, minmax(min(100%, 22rem), 1fr)); gap: 1.4rem; padding-bottom: 2.5rem }
.afterword > :global(section) { padding-inline: 1.1rem }
.afterword h2 { margin: 0 }
.afterword ul { margin: 0.4rem 0 0; padding-inline-start: 1.1rem; color: var(--muted-foreground) }
