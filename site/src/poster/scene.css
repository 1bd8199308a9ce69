.scene { position: absolute; bottom: 0; width: 100%; overflow: visible; touch-action: none; }
.target { fill: #fff6cf66; stroke: var(--cream); stroke-width: 4; stroke-dasharray: 2 10; }
