rect { fill: transparent; stroke: none; outline: none; cursor: pointer; -webkit-tap-highlight-color: transparent; }
.grip { cursor: grab; }
.grip:active { cursor: grabbing; }
.grip:focus-visible { stroke: var(--ink); stroke-dasharray: 2 8; }
