ul { margin: 0; padding: 0; list-style: none }
li { margin: 0; padding-bottom: 0.9rem }

a { display: grid; gap: 0.25rem; color: inherit; font: 700 1rem var(--font-heading); text-decoration: none }
a:hover { color: var(--primary-text) }
