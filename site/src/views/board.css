svg { cursor: crosshair; touch-action: none; user-select: none; }
svg.sliding { cursor: move; }

.knife { fill: #fffaf066; stroke: #e8641b; stroke-width: 5; }

svg:focus { outline: none; }
svg:focus-visible { border-radius: 24px; outline: 2px solid var(--primary); outline-offset: -2px; }

.keyboard-knife { display: none; }
.by-unknown:focus-visible .keyboard-knife, .by-keyboard:focus .keyboard-knife { display: inline; }
.keyboard-knife rect { fill: var(--paper); stroke: var(--ink); }
.keyboard-knife text { fill: var(--ink); font-size: 14px; font-weight: 700; text-anchor: middle; }
