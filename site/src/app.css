.masthead { display: flex; flex-wrap: wrap; align-items: center; justify-content: space-between; gap: 0.5rem 1.5rem; padding-block: 1rem 0.25rem }
.masthead h1 { margin: 0; font-size: clamp(1.5rem, 3vw, 2rem); font-style: italic; font-weight: 600; letter-spacing: -0.01em }
.masthead p { margin: 0; color: var(--foreground) }

.yard { display: grid; grid-template-columns: minmax(0, 1fr) 18.5rem; align-items: end; gap: 1.25rem; padding-bottom: 2rem }
