.facets {
  fill: var(--coat);
  stroke: color-mix(in srgb, var(--coat), white 25%);
  stroke-width: 1.5;
  stroke-linejoin: round;
  transition: fill 0.25s, stroke 0.25s;
}

.sheen { fill: white; opacity: 0.09; }
.rim { fill: none; stroke: var(--ink); stroke-width: 5; stroke-linecap: round; }
