rect { fill: transparent; stroke: none; outline: none; cursor: pointer; -webkit-tap-highlight-color: transparent; }
.grip { cursor: grab; }
.grip:active { cursor: grabbing; }
.grip.steered:focus { stroke: var(--ink); stroke-dasharray: 2 8; }

.hint { visibility: hidden; font-size: 20px; font-weight: bold; text-anchor: middle; fill: var(--ink); stroke: var(--cream); stroke-width: 8; paint-order: stroke; pointer-events: none; }
.grip.steered:focus + .hint { visibility: visible; }
