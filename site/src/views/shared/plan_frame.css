.packs, .plan {
  display: grid;
  grid-template-columns: repeat(var(--pack-room, var(--packs)), calc(var(--wide) * 2));
  padding-left: calc(var(--wide) * 0.4);
}

.packs { grid-area: packs; align-self: end; margin-bottom: -0.6rem }
.plan { grid-area: plan }

.pack, .pack-head {
  display: grid;
  grid-template-columns: 1.15fr 0.85fr;
  padding-right: calc(var(--wide) * 0.12);
}

.pack { grid-auto-rows: var(--tall) }

.pack-head { place-items: center; row-gap: 0.15rem; color: var(--chalk-dim) }
.pack-head > :global(svg) { grid-column: span 2; width: 1.35rem; height: 1.35rem }
.pack-head small { font-size: min(0.7rem, var(--wide) * 0.48); color: inherit }
.start { grid-column: 2; font-size: 0.85rem; font-weight: 600; color: var(--chalk) }

.turn {
  position: absolute;
  inset: 2px 1px;
  display: grid;
  place-items: center;
  border: 1px solid color-mix(in srgb, var(--pack) 45%, transparent);
  border-radius: 0.3rem;
  background: #0003;
}

.turn :global(svg) { width: 1rem; height: 1rem; stroke-width: 2.8 }
.turn-forward { background: var(--pack); color: #1c140c }
.turn-back { border-color: var(--pack); background: #0e0b09; color: var(--pack) }

.top { place-self: center; font-size: 0.85rem; font-weight: 600; line-height: 1; color: var(--chalk) }

.pinned {
  padding: 0.2em 0.3em;
  border-radius: 1em;
  background: var(--chalk);
  color: var(--ink);
}
