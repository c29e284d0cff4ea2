svg { cursor: crosshair; touch-action: none; user-select: none; }
path { fill: none; stroke-linecap: round; }

.piece.whole { --coat: var(--bark); }
.bristles { stroke: #9a7550; stroke-width: 2; }
.dot-rims { stroke: var(--ink); stroke-width: 13; }
.dots { stroke: #f3dfba; stroke-width: 8; }
.cut-rim { stroke: var(--ink); stroke-width: 15; }
.cut { stroke: var(--paper); stroke-width: 8; }
.knife { fill: #fffaf066; stroke: #e8641b; stroke-width: 5; }
