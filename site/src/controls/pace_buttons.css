.pace { grid-area: pace; display: flex; align-items: center; gap: 0.2em; }

b { margin-right: 0.15em; font: bold 0.8em var(--font-heading); }
kbd { flex: none; width: 1.3em; }
button { flex: auto; min-height: 2.1em; font-size: 0.95em; text-align: center; }

/* A pace has no hourglass, so its dashes have to show under the pointer too. */
button.waiting:enabled:hover { background-clip: padding-box; }

@media (max-width: 700px), (max-height: 560px) {
  button { min-width: 32px; min-height: 34px; }
  kbd { display: none; }
}

@media (max-width: 559px), (max-width: 700px) and (min-height: 561px) {
  .pace { gap: 0.5em; }
  b, button { font-size: 1em; }
}

@media (min-width: 560px) and (max-height: 560px) {
  b { display: none; }
}
