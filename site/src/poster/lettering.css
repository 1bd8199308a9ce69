h1 { position: absolute; top: 0.9em; left: 50%; width: 58%; margin: 0; font-size: 1em; translate: -50%; pointer-events: none; }
svg { display: block; width: 100%; overflow: visible; }
path { fill-rule: evenodd; stroke-width: 5; stroke-linejoin: round; paint-order: stroke; }
.shade { fill: var(--ink); stroke: var(--ink); }
.face { fill: var(--red); stroke: var(--cream); }
