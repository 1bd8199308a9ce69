ol {
  grid-area: menu;
  display: grid;
  align-content: center;
  gap: 0;
  margin: 0;
  padding: 0.3em;
  list-style: none;
  background: var(--cream);
  border: 0.25em double var(--ink);
}

li { display: flex; justify-content: space-between; align-items: baseline; margin: 0; padding: 0.08em 0.4em; white-space: nowrap; }
li[aria-current="true"] { color: var(--cream); background: var(--red); }
b { font: bold 0.8em var(--font-heading); }
i { font-size: 0.95em; }
.eaten b { text-decoration: line-through; }
.eaten { color: #7d6a5e; }

@media (max-width: 700px) {
  ol { font-size: 0.86em; }
}

@media (min-width: 701px) and (max-height: 560px) {
  ol { align-content: space-evenly; padding-block: 0; }
  li { padding-block: 0; }
  b, i { font-size: 0.9em; }
}
