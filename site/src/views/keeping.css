section p { margin: 0.4rem 0 0.75rem; color: var(--muted-foreground) }
h2 { margin: 0 }
.row { --gap: 0.5rem }

.sample-note {
  display: flex;
  flex-wrap: wrap;
  align-items: center;
  justify-content: space-between;
  gap: 0.5rem;
  margin: 0;
  padding: 0.3rem 0.3rem 0.3rem 0.8rem;
  border-radius: 0.8rem;
  background: color-mix(in srgb, var(--sheet) 80%, transparent);
}

.damaged { display: flex; flex-wrap: wrap; gap: 0.5rem; margin: 0 }
