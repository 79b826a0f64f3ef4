.masthead { display: flex; flex-wrap: wrap; align-items: center; gap: 0.4rem 0.5rem; margin-bottom: 0.75rem }
.masthead > :global(svg) { width: 2.2rem }
.masthead :global(text) { display: none }

h1 { margin: 0 auto 0 0; font-size: 1.55rem }

nav { display: flex; margin-right: 0.5rem; padding: 0.2rem; border-radius: 0.6rem; background: color-mix(in srgb, var(--rule) 55%, transparent) }

nav a {
  flex: 1;
  padding: 0.3rem 0.85rem;
  border-radius: 0.45rem;
  color: inherit;
  text-align: center;
  text-decoration: none;
}

nav a:hover { background: color-mix(in srgb, var(--panel) 60%, transparent) }
a[aria-current] { background: light-dark(var(--panel), #4d4136); box-shadow: 0 1px 2px #0003; font-weight: 600 }

@media (width < 64rem) {
  .word { position: absolute; width: 1px; overflow: hidden; clip-path: inset(50%) }
}

@media (width < 56rem) {
  .masthead { column-gap: 0.25rem }
  .masthead > :global(svg) { width: 1.6rem }
  h1 { font-size: clamp(1rem, 4.8vw, 1.55rem) }
  nav { order: 1; width: calc(100% - 5.75rem); margin: 0 }
  .workshop { order: 1; width: 5.5rem; padding-inline: 0 }
  .workshop :global(svg) { display: none }
  nav a { padding-inline: 0.3rem }
  button { padding-inline: 0.55rem }
}

@media (width < 22rem) {
  nav, .workshop { font-size: 0.78rem }
}

@media print {
  .masthead { display: none }
}
