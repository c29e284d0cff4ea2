.bed { fill: var(--coat); opacity: 0.12; }

.trace {
  fill: none;
  stroke: var(--coat);
  stroke-width: 3;
  stroke-dasharray: 1 9;
  stroke-linecap: round;
}

.layer {
  filter: drop-shadow(0 calc(var(--height) * 26px) calc(var(--height) * 12px) #33231a55);
}

/* The piece underneath has to show through, since it's a different shape. */
.failed .layer + .layer { opacity: 0.8; }

.leftover { fill: #fffaf070; stroke: var(--alarm); stroke-width: 2; stroke-linejoin: round; }
.spot { fill: var(--alarm); stroke: var(--paper); stroke-width: 3; }
.spot-rings { stroke: var(--coat); stroke-width: 40; stroke-linecap: round; }
.leftovers, .spot, .spot-rings { animation: appear 0.5s; }
