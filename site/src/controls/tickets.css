.tickets > div { position: absolute; top: 1.7em; left: 1.7em; display: grid; gap: 0.4em; }
.tickets > div + div { right: 1.7em; left: auto; }

button {
  justify-content: start;
  gap: 0.45em;
  height: auto;
  min-height: 0;
  padding: 0.35em 0.8em;
  font-size: 1em;
  color: var(--ink);
  background: var(--cream);
  border: 0.1em solid var(--ink);
  border-radius: 0.15em;
  box-shadow: 0.15em 0.15em #47322f55;
}

button:enabled:hover { background: #fffaec; }
