.pace { grid-area: pace; display: flex; align-items: center; gap: 0.2em; }

b { margin-right: 0.15em; font: bold 0.8em var(--font-heading); }
kbd { flex: none; width: 1.3em; }
button { flex: auto; min-height: 2.1em; font-size: 0.95em; text-align: center; }

/* A pace has no hourglass, so its dashes have to show under the pointer too. */
button.waiting:enabled:hover { background-clip: padding-box; }
