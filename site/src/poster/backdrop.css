.backdrop { position: absolute; bottom: 0; width: 100%; overflow: visible; }
.backdrop * { transition: fill 2.5s, translate 2.5s; }

.soup     { --sky: #b4cdbf; --sun: #f8e9b4; --land: #c3c48e; }
.fish     { --sky: #cdd2ae; --sun: #f9e4a0; --land: #c2bf86; }
.roast    { --sky: #e9c88c; --sun: #fbe6a8; --land: #c4b67c; }
.cheese   { --sky: #e8b088; --sun: #f9d98e; --land: #b9a878; }
.dessert  { --sky: #d99d92; --sun: #f7c981; --land: #a69b7c; }
.farewell { --sky: #9c8aa3; --sun: #f3b273; --land: #85897f; }

.sky { fill: var(--sky); }
.ray { fill: var(--cream); opacity: 0.3; }
.sun circle { fill: var(--sun); }
.cloud { fill: var(--cream); opacity: 0.75; }
.hills { fill: color-mix(in srgb, var(--sky) 55%, #62857f); }
.field { fill: var(--land); }
.lawn { fill: color-mix(in srgb, var(--land) 78%, #5c7f62); }
.road { fill: color-mix(in srgb, var(--sun) 45%, var(--paper)); }
.poplar { fill: color-mix(in srgb, var(--land) 35%, #54756a); }

.far { stroke: #7d6a5e; stroke-width: 1.5; stroke-linejoin: round; }
.canvas { fill: var(--paper); }
.stripe { fill: #cc806a; }
.door { fill: #7d6a5e; }

.backdrop .spotlight { fill: #fff6cf; opacity: 0.55; transition-duration: 0.3s; }
