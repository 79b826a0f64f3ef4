.inspector { grid-template-columns: 7rem 1fr; align-items: center; gap: 1rem }
.inspector p { margin-top: 0.25rem }

.stand { position: relative }
.unsure > :global(svg) { opacity: 0.35 }

.unsure::after {
  content: "?";
  position: absolute;
  inset: 0;
  display: grid;
  place-items: center;
  font: 700 2.2rem var(--font-heading);
}
