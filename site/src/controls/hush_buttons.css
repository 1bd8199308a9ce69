.pair { display: grid; grid-template-columns: 1fr 1fr; gap: 0.3em; margin: 0.2em 0.5em 0; }
.band { grid-area: band; display: grid; }

button { display: flex; align-items: center; justify-content: center; gap: 0.3em; min-height: 2em; font-size: 1em; white-space: nowrap; }
kbd { min-width: 1.3em; }

[aria-pressed="true"] .inked { stroke: var(--cream); }
.inked, .hourglass { flex: none; width: 1.6em; height: 1.4em; }
.hourglass, .waiting .inked { display: none; }
.waiting .hourglass { display: grid; place-items: center; }
