path { fill: none; stroke-linecap: round; }

.bristles { stroke: #7d5a3e; stroke-width: 2.5; }
.dots { stroke: #f3dfba; stroke-width: 9; }
