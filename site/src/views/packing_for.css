.packing-for { grid-column: 1 / -1; display: flex; align-items: center; gap: 0.25rem }
.packing-for > button { flex: none }

/* A long choice wraps, so that all of it is named. */
.packing-for > :global(#packing-for) {
  flex: 0 1 auto;
  height: auto;
  padding-block: 0.15rem;
  font-weight: 400;
  line-height: 1.2;
  text-align: start;
  white-space: normal;
}

.narrowed > :global(#packing-for) { background: color-mix(in srgb, var(--covered) 22%, var(--sheet)) }

:global(.choice-panel) { --popover-width: min(42rem, 100vw - 1rem) }

/* A shadow shows at its foot for as long as there's more to scroll to. */
:global(.choice-panel > *) {
  background:
    linear-gradient(transparent, var(--sheet) 30%) bottom / 100% 3rem no-repeat local,
    linear-gradient(transparent, rgb(0 0 0 / 0.3)) bottom / 100% 1.25rem no-repeat,
    var(--sheet);
}

.groups { display: grid; gap: 0.4rem }
.group { display: grid; grid-template-columns: repeat(auto-fill, minmax(8.75rem, 1fr)); gap: 0.2rem }
header { grid-column: 1 / -1; display: flex; align-items: center; gap: 0.4rem }
h3 { margin: 0; font-size: 0.9rem }

.option { display: flex; align-items: center; border-radius: 0.6rem; background: var(--tile-paper) }
.option label { flex: 1; margin: 0; padding: 0.3rem 0 0.3rem 0.5rem; white-space: nowrap }
.group button { padding-inline: 0.45rem; color: var(--covered) }

.labeling {
  display: flex;
  flex-wrap: wrap;
  align-items: center;
  gap: 0.3rem;
  margin-top: 0.4rem;
  padding-top: 0.6rem;
  border-top: 1px solid var(--border);
}

.labeling p { margin: 0 0.2rem 0 0 }

@media (width < 40rem) {
  .packing-for > :global(#packing-for) { padding-inline: 0.5rem; font-size: 0.75rem }
  .option label { gap: 0.35rem; padding-inline-start: 0.35rem; font-size: 0.8rem }
  .option button { padding-inline: 0.3rem; font-size: 0.75rem }
}
