.lists {
  display: grid;
  grid-template-columns: repeat(auto-fit, minmax(min(100%, 22rem), 1fr));
  align-items: start;
  gap: 1.4rem;
  padding-block: 1.75rem;
}

section {
  padding: 1rem 1.1rem;
  border: 1px solid var(--border);
  border-radius: 1.1rem;
  background: var(--sheet);
}

header {
  display: flex;
  align-items: center;
  justify-content: space-between;
  min-height: 2rem;
  margin-bottom: 0.5rem;
}

h2, p { margin: 0 }
p { color: var(--muted-foreground) }

ul, ol {
  display: grid;
  grid-template-columns: repeat(auto-fill, minmax(9.5rem, 1fr));
  gap: 0.15rem;
  margin: 0;
  padding: 3px;
  list-style: none;
}

.entry {
  display: grid;
  grid-template-columns: 2.5rem minmax(0, 1fr);
  align-items: center;
  gap: 0.45rem;
  width: 100%;
  padding: 0.3rem;
  border-radius: 0.6rem;
  line-height: 1.2;
  text-align: start;
  overflow-wrap: anywhere;
}

.entry:is(:hover, [aria-expanded="true"]) { background: var(--muted) }
.entry small { display: block; font-size: 0.75rem; color: var(--muted-foreground) }
