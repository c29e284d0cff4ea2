svg { cursor: crosshair; touch-action: pinch-zoom; user-select: none; }
svg.sliding { cursor: move; }

.knife { fill: #fffaf066; stroke: #e8641b; stroke-width: 5; }

svg:focus { outline: none; }
svg:focus-visible { border-radius: 24px; outline: 2px solid var(--primary); outline-offset: -2px; }

.keyboard-knife, .keyboard-pencil { display: none; }
:is(.by-unknown:focus-visible, .by-keyboard:focus) :is(.keyboard-knife, .keyboard-pencil) { display: inline; }
.keyboard-knife rect { fill: var(--paper); stroke: var(--ink); }
.keyboard-knife text { fill: var(--ink); font-size: 14px; font-weight: 700; text-anchor: middle; }
.keyboard-pencil { fill: none; stroke: #1f5fd6; stroke-width: 5; }
.keyboard-pencil .rim { stroke: var(--paper); stroke-width: 10; }
