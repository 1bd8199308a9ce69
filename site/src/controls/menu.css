ol {
  grid-area: menu;
  display: grid;
  align-content: center;
  gap: 0;
  margin: 0;
  padding: 0.05em 0.3em;
  list-style: none;
  background: var(--cream);
  border: 0.25em double var(--ink);
}

li { display: flex; justify-content: space-between; align-items: baseline; margin: 0; padding: 0 0.4em; line-height: 1.1; white-space: nowrap; }
li[aria-current="true"] { color: var(--cream); background: var(--red); }
b { font: bold 0.8em / 1.1 var(--font-heading); }
i { font-size: 0.95em; }
.eaten b { text-decoration: line-through; }
.eaten { color: #7d6a5e; }
