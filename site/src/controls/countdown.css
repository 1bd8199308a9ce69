.countdown {
  grid-area: keys;
  align-self: start;
  height: 1.3em;
  overflow: hidden;
  background: var(--paper);
  border: 0.12em solid var(--ink);
  border-radius: 0.3em 0.3em 0 0;
  pointer-events: none;
}

.countdown > div {
  height: 100%;
  background-image: repeating-linear-gradient(120deg, #0000 0 0.7em, #faf0d888 0.7em 1.1em);
  border-right: 0.2em solid var(--ink);
}
