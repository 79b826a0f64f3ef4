.strip { position: relative; overflow: hidden; break-inside: avoid }

/* It looks like bare warp. */
.cover {
  position: absolute;
  inset: 0;
  background: repeating-linear-gradient(var(--rule) 0 1px, var(--panel) 1px 5px);
}

@media screen {
  .cover, .strip > :global(svg) { will-change: transform }
}

@media print {
  .cover { display: none }
}

.chart { width: 100%; max-width: max-content; border-collapse: collapse; font-size: 0.75rem }

caption {
  caption-side: top;
  padding: 0 0 0.3rem;
  color: inherit;
  font: 700 1.1rem var(--font-heading);
  text-align: left;
}

tr { border: 0 }

th, td {
  position: relative;
  width: 1.55rem;
  height: 1.45rem;
  padding: 0;
  border: 0;
  text-align: center;
  vertical-align: middle;
}

th[scope="row"] { padding-right: 0.4rem; text-align: right }
td { border: 1px solid var(--rule) }

.chart :global(svg:not(.shape)) { width: 0.85rem; height: 0.85rem; vertical-align: middle }
.swatch { background: var(--dye); forced-color-adjust: none }
.turn-back { background: #4a3d31; color: #fff }
