/* What the Hush, Toast and Pace buttons share, and the letters that they show. */
.toggle {
  padding: 0;
  line-height: 1;
  color: var(--ink);
  background: var(--cream);
  border: 0.12em solid var(--ink);
  border-radius: 0.45em;
  transition: none;
  touch-action: manipulation;
}

.toggle:enabled { cursor: pointer; }
.toggle:enabled:hover { background: #fffaec; }
.toggle:disabled { opacity: 0.5; }

/* A replay disables them all, and still has to show which are pressed. */
.toggle[aria-pressed="true"], .toggle[aria-pressed="true"]:enabled:hover { color: var(--cream); background-color: var(--ink); opacity: 1; }
.toggle.waiting { border-style: dashed; background-clip: padding-box; opacity: 1; }

kbd { padding: 0.1em 0; font: bold 0.85em / 1 var(--font-heading); text-align: center; color: inherit; background: none; border: 1px solid; border-radius: 0.2em; box-shadow: none; }
