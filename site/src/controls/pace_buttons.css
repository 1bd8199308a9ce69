.pace { grid-area: pace; display: flex; align-items: center; gap: 0.2em; }

b { margin-right: 0.15em; font: bold 0.8em var(--font-heading); }
kbd { flex: none; width: 1.3em; padding: 0.1em 0; font: bold 0.85em / 1 var(--font-heading); text-align: center; color: inherit; background: none; border: 1px solid; border-radius: 0.2em; box-shadow: none; }

button {
  flex: auto;
  min-height: 2.1em;
  padding: 0;
  font-size: 0.95em;
  line-height: 1;
  text-align: center;
  color: var(--ink);
  background: var(--cream);
  border: 0.12em solid var(--ink);
  border-radius: 0.45em;
  transition: none;
  touch-action: manipulation;
}

button:enabled { cursor: pointer; }
button:enabled:hover { background: #fffaec; }
button:disabled { opacity: 0.5; }

/* A replay disables them all, and still has to show its pace. */
button[aria-pressed="true"], button[aria-pressed="true"]:enabled:hover { color: var(--cream); background-color: var(--ink); opacity: 1; }
button.waiting, button.waiting:enabled:hover { border-style: dashed; background-clip: padding-box; }

@media (max-width: 700px), (max-height: 560px) {
  button { min-width: 32px; min-height: 34px; }
  kbd { display: none; }
}

@media (max-width: 559px), (max-width: 700px) and (min-height: 561px) {
  .pace { gap: 0.5em; }
  b, button { font-size: 1em; }
}

@media (min-width: 560px) and (max-height: 560px) {
  b { display: none; }
}
