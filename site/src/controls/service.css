.service { grid-area: bell; display: grid; grid-template-columns: 1fr 2fr; gap: 0.6em; }

button {
  display: grid;
  place-content: center;
  justify-items: center;
  gap: 0.4em;
  padding: 0.4em;
  font-size: 1em;
  line-height: 1.15;
  text-align: center;
  color: var(--ink);
  border: 0.12em solid #47322f33;
  border-radius: 0.6em;
}

button:enabled { cursor: pointer; }
button:disabled { opacity: 0.5; }
svg { width: 3.6em; height: 3.6em; overflow: visible; }
.glasses[aria-pressed="true"] { background: var(--cream); border-color: var(--ink); }

.bell { font: bold 0.9em / 1.2 var(--font-heading); color: var(--cream); background: var(--red); border-color: var(--ink); }
.bell svg { width: 4em; height: 4em; transform-origin: 50% 10%; transition: rotate 0.2s; }
.bell:enabled:hover svg { rotate: 10deg; }
.bell.ringing svg { animation: ring 0.28s 4; }

@keyframes ring {
  25% { rotate: 18deg; }
  75% { rotate: -18deg; }
}
