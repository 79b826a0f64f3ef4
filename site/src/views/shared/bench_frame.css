.tray {
  container-type: inline-size;
  padding: 0.9rem;
  border-radius: 0.9rem;
  background: radial-gradient(ellipse at 50% 30%, #382d25, var(--tray) 75%);

  /* Its colors are the puzzle, so a high-contrast theme mustn't replace them. */
  forced-color-adjust: none;
}

.bench { display: grid; grid-template-columns: minmax(0, 1fr) 22rem; gap: 1.25rem; align-items: start }

/* It's as tall as the tray, and no grid, so that a hint can slide all the way along it. */
aside { display: flex; flex-direction: column; align-self: stretch; gap: 0.8rem }
.brief { margin: -0.7rem 0 0; color: var(--muted-foreground) }

@media (width < 56rem) {
  .bench { grid-template-columns: minmax(0, 1fr); gap: 0.9rem }
  .tray { padding: 0.7rem 0.3rem }

  /* What the puzzle is has to come before the board, and the rest of the side can go below it. */
  aside { display: contents }
  .brief { order: -1; margin: 0 0.25rem }
}

@media print {
  .bench { display: block }
  aside { display: none }
}
