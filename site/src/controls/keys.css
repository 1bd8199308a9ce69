.keys {
  grid-area: keys;
  display: grid;
  grid-template-columns: repeat(9, 1fr);
  min-height: 7em;
  background: linear-gradient(currentColor 0 0) top / 100% calc(100% - 1em) no-repeat;
  border-top: 0.5em solid;
  border-radius: 0.3em 0.3em 0 0;
  touch-action: none;
  user-select: none;
  -webkit-user-select: none;
}

button {
  display: flex;
  flex-direction: column;
  align-items: center;
  justify-content: end;
  gap: 0;
  min-width: 0;
  padding: 0 0 0.7em;
  font-size: 1em;
  color: inherit;
  background: var(--cream);
  border: 0.1em solid var(--ink);
  border-radius: 0 0 0.9em 0.9em;
  box-shadow: inset 0 -0.4em #47322f22;
  transition: none;
  cursor: pointer;
}

b { font: bold 1.3em var(--font-heading); color: var(--ink); }
i { font-size: 0.95em; color: var(--ink); }

button.down { background: currentColor; box-shadow: inset 0 0.4em #47322f44; }
button.down > * { color: var(--cream); translate: 0 0.2em; }
