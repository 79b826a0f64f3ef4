main.panel { justify-items: center; gap: 0.8rem; max-width: 30rem; margin: 3rem auto; padding: 2rem 1.25rem; text-align: center }
main > :global(svg) { width: 2.2rem; height: 2.2rem; color: var(--primary-text) }
h2 { margin: 0; font-size: 1.5rem }
