.spot {
  position: relative;
  display: grid;
  place-items: center;
  min-width: 0;
  min-height: 0;
  padding: 0;
  border-radius: 0.25rem;
  cursor: pointer;
  touch-action: manipulation;
}

/* The ring is drawn above the stitches, which spill over into their neighbors' cells. */
.spot::after {
  content: "";
  position: absolute;
  inset: 0;
  z-index: 2;
  border-radius: inherit;
  pointer-events: none;
}

.spot:hover::after { box-shadow: 0 0 0 1.5px #fff9 }
.spot.current::after { box-shadow: 0 0 0 2px #fff, 0 0 0 3.5px #000a }
