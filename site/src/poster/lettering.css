h1 { position: absolute; top: 0.9em; left: 50%; width: 58%; margin: 0; font-size: 1em; translate: -50%; pointer-events: none; }
svg { display: block; width: 100%; overflow: visible; }
path { fill-rule: evenodd; stroke-width: 5; stroke-linejoin: round; paint-order: stroke; }
.shade { fill: var(--ink); stroke: var(--ink); }
.face { fill: var(--red); stroke: var(--cream); }

@media (max-width: 559px), (max-width: 700px) and (min-height: 561px) {
  h1 { width: 94%; }
}

@media (min-width: 560px) and (max-height: 560px) {
  /* The title has whatever sky is left above the banners. */
  h1 { top: 0.4em; width: clamp(0px, (100cqh - 34cqw) * 6, 58%); }
}
