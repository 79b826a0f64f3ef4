/* A fifth spool takes the room of the word "Hint". */
@media (width < 30rem) {
  button.crowded { width: 2rem; min-width: 0; padding-inline: 0 }
  .crowded .word { position: absolute; width: 1px; overflow: hidden; clip-path: inset(50%) }
}
