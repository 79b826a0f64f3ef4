.spot {
  position: relative;
  display: grid;
  place-items: center;
  min-width: 0;
  min-height: 0;
  padding: 0;
  border: 0;
  border-radius: 0.25rem;
  cursor: pointer;
  touch-action: manipulation;
}

/* The ring is drawn above the stitches, which spill over into their neighbors' cells. */
.spot::after {
  content: "";
  position: absolute;
  inset: 0;
  z-index: 2;
  border-radius: inherit;
  pointer-events: none;
}

.spot.linked::after { box-shadow: inset 0 0 0 1.5px #ffffff8c; background: #ffffff14 }
.spot:hover::after { box-shadow: 0 0 0 1.5px #fff9 }
.spot.current::after { box-shadow: 0 0 0 2px #fff, 0 0 0 3.5px #000a }

/* A clash gets a badge. It waits a moment, since a click for back goes by way of forward. */
@keyframes appear { from { opacity: 0 } }

.spot[aria-invalid]::before {
  content: "!";
  position: absolute;
  top: -0.15rem;
  right: -0.15rem;
  z-index: 3;
  width: 0.9rem;
  border-radius: 50%;
  background: #ff8fa3;
  box-shadow: 0 0 0 1.5px #000;
  color: #000;
  font: 800 0.7rem/0.9rem var(--font-sans);
  text-align: center;
  animation: appear 150ms 350ms backwards;
}

.spot.hinted::after {
  box-shadow: 0 0 0 2.5px var(--lamp), 0 0 0 4px #000, 0 0 0.9rem 4px var(--lamp);
}
