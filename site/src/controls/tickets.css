.tickets > div { position: absolute; top: 1.7em; left: 1.7em; display: grid; gap: 0.4em; }
.tickets > div + div { right: 1.7em; left: auto; }

button {
  justify-content: start;
  gap: 0.45em;
  height: auto;
  min-height: 0;
  padding: 0.35em 0.8em;
  font-size: 1em;
  color: var(--ink);
  background: var(--cream);
  border: 0.1em solid var(--ink);
  border-radius: 0.15em;
  box-shadow: 0.15em 0.15em #47322f55;
}

button:enabled:hover { background: #fffaec; }

@media (max-width: 559px), (max-width: 700px) and (min-height: 561px) {
  .tickets { display: grid; grid-template-columns: 1fr 1fr; align-items: start; gap: 0.8em; margin-top: 0.6em; }
  .tickets > div { position: static; }
  button { min-height: 2.8em; padding-inline: 0.5em; }
}

@media (min-width: 560px) and (max-height: 560px) {
  .tickets { grid-area: tickets; display: grid; grid-template-columns: 1fr 1fr; gap: 0.4em; }
  .tickets > div { position: static; }
  button { min-height: 32px; padding: 0 0.4em; font-size: 0.9em; line-height: 1.1; text-align: start; white-space: normal; }
}

@media (min-width: 560px) and (max-width: 639px) and (max-height: 560px) {
  button { gap: 0.25em; padding-inline: 0.2em; }
}
