svg { cursor: crosshair; touch-action: none; user-select: none; }

.knife { fill: #fffaf066; stroke: #e8641b; stroke-width: 5; }
