path { stroke-linecap: round; stroke-linejoin: round; }

.tissue { fill: color-mix(in srgb, var(--coat), white 55%); opacity: 0.16; }
.hem { fill: none; stroke: color-mix(in srgb, var(--coat), white 15%); stroke-width: 5; }
.held .tissue { opacity: 0.3; }
.held .hem { stroke-width: 9; }

.shading { fill: color-mix(in srgb, var(--coat), white 12%); stroke: var(--paper); stroke-width: 2; }
.clashes { fill: none; stroke: #f0352b; stroke-width: 7; }
.unseen { fill: var(--alarm); stroke: var(--paper); stroke-width: 2; }
