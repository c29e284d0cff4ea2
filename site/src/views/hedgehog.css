svg { width: 100%; height: 100%; }

.quills { fill: color-mix(in srgb, var(--coat), var(--ink) 50%); }
.quills, .features { animation: appear 0.6s; }
.face { fill: #f7e3c0; stroke: #f7e3c0; stroke-width: 1.5; stroke-linejoin: round; }
.nose, .eye { fill: var(--ink); }
.glint { fill: white; }
.contour, .leg { fill: none; stroke: var(--ink); stroke-linecap: round; stroke-linejoin: round; }
.contour { stroke-width: 5; }
.leg { stroke-width: 16; }

@media (prefers-reduced-motion: no-preference) {
  .eye, .glint { transform-box: fill-box; transform-origin: center; animation: blink 4s infinite; }
}

@keyframes blink {
  0%, 30%, 36%, 100% { scale: 1 1; }
  33% { scale: 1 0.1; }
}
