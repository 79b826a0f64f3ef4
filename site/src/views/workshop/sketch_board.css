.sketch {
  /* There's always room for three packs. If the board shifted as a column came or went, the second
     click on a card's pack would land on its neighbor's. */
  --pack-room: 3;
  --tallest: min(2.8rem, 125cqw / var(--columns));
  --twist-height: 1.6rem;
  --pack-height: 1.7rem;
}

.key { margin: 1px 2px; background: #fff4; box-shadow: 0 0 0 1px #3a2a1838; color: inherit; font: inherit }

@media (width < 30rem) {
  .key { margin-inline: 0; box-shadow: none }
}
