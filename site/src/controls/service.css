.service { grid-area: bell; display: grid; grid-template-columns: 1fr 2fr; gap: 0.6em; }

button {
  display: grid;
  place-content: center;
  justify-items: center;
  gap: 0.4em;
  padding: 0.4em;
  font-size: 1em;
  line-height: 1.15;
  text-align: center;
  color: var(--ink);
  border: 0.12em solid #47322f33;
  border-radius: 0.6em;
}

button:enabled { cursor: pointer; }
button:disabled { opacity: 0.5; }
svg { width: 3.6em; height: 3.6em; overflow: visible; }
.glasses[aria-pressed="true"] { background: var(--cream); border-color: var(--ink); }
