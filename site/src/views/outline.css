path { fill: none; stroke-linecap: round; stroke-linejoin: round; }

.piece.whole { --coat: var(--bark); }

/* A half-cut piece has the same coat as the shading, which has to stand out on it. */
.dimmed:not(.whole) { filter: brightness(0.58) saturate(0.7); }

.bristles { stroke: #9a7550; stroke-width: 2; }
.dot-rims { stroke: var(--ink); stroke-width: 13; }
.dots { stroke: #f3dfba; stroke-width: 8; }
.cut-rim { stroke: var(--ink); stroke-width: 15; }
.cut { stroke: var(--paper); stroke-width: 8; }

.last-try { stroke: #fffaf038; stroke-width: 8; }
.hinted { stroke: #ffd35c; stroke-width: 7; stroke-dasharray: 0 14.28; }

.peeking { fill: var(--ink); animation: appear 0.5s; }
.face { fill: #dcbb8c; stroke: #a9865a; stroke-width: 2; }
.face.see-through { fill-opacity: 0.35; stroke: #f7e3c0; stroke-width: 3; }
