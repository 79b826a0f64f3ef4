.outlines { position: absolute; width: 0; height: 0 }

.lean-left { rotate: 45deg }

.lean-right { rotate: -45deg }

.yarn { fill: var(--dye) }
.layer-shadow { fill: #00000033 }
.layer-fibers { fill: none; stroke: #ffffff59; stroke-width: 0.7; stroke-linecap: round; stroke-linejoin: round }

.mend { fill: var(--dye); fill-opacity: 0.85 }
.chalk { stroke: #8d8170; stroke-width: 1; stroke-linecap: round }
.frayed { fill: var(--dye); stroke: var(--dye) }

.faded {
  fill: #4c433b;
  stroke: #9b8f7f;
  stroke-width: 0.8;
  stroke-dasharray: 2 1.4;
  scale: 0.9;
}

.cloth { display: block; width: 100%; background: var(--ground) }
