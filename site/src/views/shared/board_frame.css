/* Every part of the board is measured in cells, which are as large as the window allows. */
.board {
  --columns: calc(var(--cards) + 2 * var(--pack-room, var(--packs)) + 1.2);
  --wide: min(100cqw / var(--columns), var(--tall) * 1.15);
  --upright: min(2.9rem, 185cqw / var(--columns)); /* Any taller, and a slant would be hard to read. */
  --tall: clamp(1.75rem, (100dvh - 11.5rem) / (var(--rows) + 5.4), var(--tallest, var(--upright)));

  display: grid;
  grid-template-areas: "letters threading packs" "numbers belt plan";
  grid-template-columns: calc(var(--wide) * 0.8) auto auto;
  justify-content: center;
  row-gap: 0.6rem;
  padding-bottom: 0.9rem;
  color: var(--chalk);
  user-select: none;
}

.row-numbers {
  grid-area: numbers;
  display: grid;
  grid-auto-rows: var(--tall);
  align-items: center;
  justify-items: end;
  padding-right: calc(var(--wide) * 0.22);
  font-size: 0.72rem;
  color: var(--chalk-dim);
}

/* Where the stitches are lost, the bare weft shows. */
.belt {
  grid-area: belt;
  position: relative;
  display: grid;
  grid-template-columns: repeat(var(--cards), var(--wide));
  grid-auto-rows: var(--tall);
  background:
    linear-gradient(transparent 46%, #43372c 46% 54%, transparent 54%) 0 0 / 100% var(--tall),
    linear-gradient(90deg, #ffffff0d 1px, transparent 1px) 0 0 / var(--wide) 100%,
    var(--ground);
  box-shadow: 0 0 0 2px var(--ground), 0 0.4rem 1.2rem #0008;
}

.belt :global(.survives) { background: #ffffff12; border-radius: 0 }

/* The warp runs from the cards into the belt, and out of it again as a fringe. */
.belt::before, .belt::after {
  content: "";
  position: absolute;
  inset-inline: 0;
  background: linear-gradient(90deg, transparent 35%, #8b7a62 35% 60%, transparent 60%) 0 0 / calc(var(--wide) / 4) 100%;
}

.belt::before { bottom: 100%; height: 0.6rem }
.belt::after { top: 100%; height: 1.1rem; mask-image: linear-gradient(#000 20%, transparent) }
