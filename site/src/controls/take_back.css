button {
  grid-area: back;
  display: grid;
  place-content: center;
  justify-items: center;
  gap: 0.2em;
  min-height: 0;
  padding: 0 0.3em;
  font-size: 1em;
  line-height: 1.15;
  text-align: center;
  color: var(--ink);
  border: 0.12em solid #47322f33;
  border-radius: 0.6em;
}

button:enabled { background: var(--cream); border-color: var(--ink); cursor: pointer; }
button:disabled { opacity: 0.5; }
