.card-face { display: block; overflow: visible }

rect { fill: var(--oak); stroke: #8f7245; stroke-width: 1.5 }
circle { fill: var(--dye); stroke: var(--ink); stroke-width: 1.2 }
path { fill: var(--on-dye) }
text { fill: var(--on-dye); font: 700 14px var(--font-sans); text-anchor: middle; dominant-baseline: central }

.dye-none { --dye: #5b452b; --on-dye: var(--chalk) }

@media (prefers-reduced-motion: no-preference) {
  .turning { transition: rotate var(--turn-time, 350ms) ease-in-out }
}
