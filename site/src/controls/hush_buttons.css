.pair { display: grid; grid-template-columns: 1fr 1fr; gap: 0.3em; margin: 0.2em 0.5em 0; }
.band { grid-area: band; display: grid; }

button { display: flex; align-items: center; justify-content: center; gap: 0.3em; min-height: 2em; font-size: 1em; white-space: nowrap; }
kbd { min-width: 1.3em; }

[aria-pressed="true"] .inked { stroke: var(--cream); }
.inked, .hourglass { flex: none; width: 1.6em; height: 1.4em; }
.hourglass, .waiting .inked { display: none; }
.waiting .hourglass { display: grid; place-items: center; }

@media (min-width: 560px) and (max-height: 560px) {
  .pair { gap: 2px; margin-inline: 0.2em; font-size: 0.9em; }
  .pair button { flex-wrap: wrap; align-content: center; gap: 1px 0.3em; }
  .pair button > * { order: -1; }
  .band button { padding-inline: 0.3em; font-size: 0.9em; white-space: normal; }
  kbd { font-size: 1em; }
  button { min-height: 34px; }
}

@media (max-width: 559px), (max-width: 700px) and (min-height: 561px) {
  .pair { grid-template-columns: repeat(auto-fit, minmax(32px, 1fr)); gap: 1px; margin: 0 1.5px; font-size: 11px; }
}

/* A phone has no letters to press. */
@media (max-width: 700px), (max-height: 560px) and (pointer: coarse) {
  .pair button { flex-direction: column; gap: 1px; }
  button { min-height: 34px; }
  kbd { display: none; }
}
