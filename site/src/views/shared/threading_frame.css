.letters, .tablet {
  display: grid;
  grid-template-rows: 1.1rem repeat(4, calc(var(--tall) * 0.86)) var(--twist-height, 1.15rem) var(--pack-height, 1.25rem);
}

.letters {
  grid-area: letters;
  place-items: center end;
  padding-right: calc(var(--wide) * 0.22);
  font-size: 0.8rem;
  font-weight: 700;
  color: var(--chalk-dim);
}

.letters::before { content: "" }

.threading {
  grid-area: threading;
  display: grid;
  grid-template-columns: repeat(var(--cards), var(--wide));
}

.tablet {
  grid-template-columns: minmax(0, 1fr);
  margin-inline: 1px;
  border-radius: 0.4rem;
  background: linear-gradient(100deg, #dfc496, var(--oak) 60%, #c6a571);
  color: var(--ink);
  font-size: 0.72rem;
  line-height: 1;
}

.card-number, .twist, .tablet :global(.pack-icon) { place-self: center }
.tablet :global(.pack-icon) { width: 0.95rem; height: 0.95rem; color: var(--ink) }

.twist { display: flex; align-items: center; gap: calc(var(--wide) * 0.14); font-weight: 700; padding-right: 0.15rem }
.twist i { width: 2px; height: 0.75rem; border-radius: 1px; background: currentColor }
.twist .lean-left { rotate: -35deg }
.twist .lean-right { rotate: 35deg }

.hole {
  display: grid;
  place-items: center;
  width: min(var(--wide) * 0.4, var(--tall) * 0.4);
  aspect-ratio: 1;
  border-radius: 50%;
  background: #5b452b;
  box-shadow: inset 0 1px 2px #000a, 0 1px 0 #fff5;
}

.threaded {
  width: min(var(--wide) * 0.76, var(--tall) * 0.72);
  background: var(--dye);
  box-shadow: 0 0 0 1.5px #3a2a18cc, inset 0 -2px 3px #0004;
}
