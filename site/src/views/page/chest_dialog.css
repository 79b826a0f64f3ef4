h3 { margin: 0.5rem 0 0.6rem; font-size: 1.15rem }
ul { margin: 0; padding: 0; list-style: none }
li { margin: 0; padding-bottom: 0.9rem }

a { display: grid; gap: 0.25rem; color: inherit; text-decoration: none }
.title { font: 700 1rem var(--font-heading); overflow-wrap: anywhere }
a:hover { color: var(--primary-text) }
