svg.shape {
  position: absolute;
  inset: 0;
  z-index: 1;
  width: clamp(0.45rem, 24%, 0.8rem);
  height: auto;
  margin: auto;
  overflow: visible;
  fill: var(--on-dye);
  pointer-events: none;
}

/* The rim keeps a frayed stitch's shape clear of a mend in another color that lies under it. */
:global(.stitch) > .shape:not(.of-mend) { stroke: var(--dye); stroke-width: 4.5; stroke-linejoin: round; paint-order: stroke }

/* A mend is too thin to hold a shape. So the shape itself is dyed, on a patch of bare ground, which
   leaves the mend even less like a stitch that survived. It's paler, since some eyes see red as dark. */
svg.of-mend {
  border-radius: 50%;
  background: var(--ground);
  box-shadow: 0 0 0 2.5px var(--ground);
  fill: color-mix(in srgb, var(--dye) 70%, #fff);
}
