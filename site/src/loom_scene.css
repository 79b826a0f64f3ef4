.scene {
  --turn-time: 140ms;

  display: block;
  width: 100%;
  mask-image: linear-gradient(90deg, transparent, #000 8%, #000 94%, transparent);
}

.scene :global(text) { display: none }
.warp { fill: none; stroke: var(--dye); stroke-width: 0.9; opacity: 0.75 }

@media (prefers-reduced-motion: no-preference) {
  .cloth { transition: translate 140ms linear }
}
