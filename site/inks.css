/* The inks that the guests and their table are printed in. "own" is the guest's own color. */
.inked { stroke: var(--ink); stroke-width: 2.6; stroke-linecap: round; stroke-linejoin: round; }

.inked .strongman   { --skin: #e6ad86; }
.inked .juggler     { --skin: #f2cba3; }
.inked .seer        { --skin: #d6a377; }
.inked .clown       { --skin: #fbf4e4; }
.inked .wire_walker { --skin: #ad7752; }

.inked .own   { fill: currentColor; }
.inked .skin  { fill: var(--skin); }
.inked .ink   { fill: var(--ink); }
.inked .cream { fill: var(--cream); }
.inked .gold  { fill: var(--gold); }
.inked .china { fill: #fffaec; }
.inked .wood  { fill: #b9824f; }
.inked .glass { fill: #b9d3d0; }
.inked .lips  { fill: #b9584a; }
.inked .mouth { fill: #5e2a2c; }
.inked .blush { fill: #d4604c; opacity: 0.35; stroke: none; }
.inked .glow  { fill: #fff3c4; opacity: 0.45; stroke: none; }
.inked .gleam { fill: none; stroke: var(--cream); }
.inked .hem   { fill: none; stroke: var(--red); stroke-width: 4; }

.inked .line   { fill: none; }
.inked .flat   { stroke: none; }
.inked .fine   { stroke-width: 1.7; }
.inked .bold   { stroke-width: 5; }
.inked .dotted { stroke: currentColor; stroke-width: 5; stroke-dasharray: 0 10; }

.inked .arm-outline     { fill: none; stroke-width: 21; }
.inked .arm             { fill: none; stroke: currentColor; stroke-width: 16; }
.inked .arm.wire_walker { stroke: var(--skin); }

.inked .earring, .inked .floating-note { stroke: var(--cream); stroke-width: 2; }
.inked .earring, .inked .dish { animation: appear 0.5s ease-out; }
.inked .souvenir { animation: appear 2s ease-out; }

@keyframes appear {
  from { opacity: 0; }
}
