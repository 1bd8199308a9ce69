/* The columns line up with the seats in poster/layout.stet. */
.cloth {
  display: grid;
  grid-template: 1fr auto / repeat(5, minmax(0, 1fr));
  grid-auto-flow: column;
  margin-top: 0.15em;
  padding: 0 calc(100% * 50 / 1200) 1.1em;
  background:
    radial-gradient(at top, #cc806a 68%, #0000 72%) bottom left / 2.5% 0.7em repeat-x,
    linear-gradient(var(--cream) 0 0) top / 100% calc(100% - 0.7em) no-repeat;
}

.place {
  display: grid;
  grid-template-columns: 100%;
  align-content: start;
  justify-items: center;
  gap: 0.25em;
  width: auto;
  margin: 0 0.3em;
  padding: 0.3em 0.6em 0.2em;
  font-size: 1em;
  line-height: 1.2;
  text-align: center;
  border: 0.18em solid #0000;
  border-top: 0;
  border-radius: 0 0 0.7em 0.7em;
  opacity: 1;
}

.place:enabled { cursor: pointer; }
.place:enabled:hover { background: color-mix(in srgb, currentColor 9%, #0000); }
.place[aria-pressed="true"] { border-color: currentColor; background: color-mix(in srgb, currentColor 14%, #0000); }

.billing { display: flex; align-items: baseline; gap: 0.35em; white-space: nowrap; }
.number { font: bold 0.95em var(--font-heading); }
b { font: bold 0.95em var(--font-heading); color: var(--ink); }
i, .wearing { font-size: 0.9em; color: var(--ink); }
.dot { display: inline-block; width: 0.65em; height: 0.65em; margin-right: 0.35em; border-radius: 50%; }

svg { width: 100%; height: 0.75em; }
.beat { fill: var(--ink); opacity: 0.09; }
.hit { fill: currentColor; }
.hit.lit { fill: var(--ink); }
