.scene {
  --turn-time: 140ms;

  display: block;
  width: 100%;
  will-change: transform;
}

.scene :global(text) { display: none }
.warp { fill: none; stroke: var(--dye); stroke-width: 0.9; stroke-opacity: 0.75 }

@media (prefers-reduced-motion: no-preference) {
  .flowing { transition: translate 140ms linear }
}
