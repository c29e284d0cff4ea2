.shading { fill: color-mix(in srgb, var(--coat), white 12%); stroke: var(--paper); stroke-width: 2; stroke-linejoin: round; }
