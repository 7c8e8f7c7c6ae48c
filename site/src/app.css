.yard { display: grid; grid-template-columns: minmax(0, 1fr) 18.5rem; align-items: end; gap: 1.25rem; padding-bottom: 2rem }
