header {
  display: flex;
  flex-wrap: wrap;
  align-items: center;
  justify-content: space-between;
  gap: 0.5rem 1.5rem;
  padding-block: 1rem 0.4rem;
}

h1 {
  margin: 0;
  font-size: clamp(1.5rem, 3vw, 2rem);
  font-style: italic;
  font-weight: 600;
  letter-spacing: -0.01em;
}

hgroup p { margin: 0; color: var(--foreground) }

.tools { display: flex; flex-wrap: wrap; gap: 0.4rem }

.tools button:not(.primary, .ghost) {
  background: var(--sheet);
  box-shadow: 0 1px 3px rgb(0 0 0 / 0.15);
}
