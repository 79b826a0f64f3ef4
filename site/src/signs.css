svg.sign {
  position: absolute;
  inset: 0;
  z-index: 1;
  width: clamp(0.45rem, 24%, 0.8rem);
  height: auto;
  margin: auto;
  fill: var(--on-dye);
  pointer-events: none;
}
