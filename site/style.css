@import "stet/look";
@import "./inks.css";
@import "./toggles.css";
@import "./layouts.css";

@palette { color: #b5452f; gray: warm }

:root {
  --paper: #efe0bf;
  --cream: #faf0d8;
  --ink: #47322f;
  --red: #b9493a;
  --gold: #dfae52;
  --radius: 4px;
  --font-sans: "Iowan Old Style", "Palatino Linotype", Palatino, Georgia, "Liberation Serif", serif;
  --font-heading: Superclarendon, Rockwell, "Bookman Old Style", "DejaVu Serif", Georgia, serif;
}

/* This is the wear on the poster: bare specks of paper, two old folds, and a bleached corner. */
.picture::after {
  content: "";
  position: absolute;
  inset: 0;
  pointer-events: none;
  will-change: transform;
  background:
    url(./grain.svg),
    linear-gradient(90deg, #0000 40.6%, #fff6e055 40.7%, #47322f14 40.85%, #0000 41.6%),
    linear-gradient(#0000 71.6%, #fff6e040 71.8%, #47322f10 72.1%, #0000 73.5%),
    radial-gradient(at 92% 0, #fff4d866, #fff4d814 60%);
}

/* A touch is lost if what it began on is removed, as a button's icon may be. */
button * { pointer-events: none; }

/* Dialogs and toasts keep their size when the poster shrinks. */
dialog, .toast { font-size: 1rem; color: var(--ink); background: var(--cream); }
dialog { border: 4px double var(--ink); }
dialog button:not(.primary, .danger, .ghost) { color: var(--ink); background: var(--paper); border: 1px solid #47322f55; }

@media (prefers-reduced-motion: reduce) {
  .floating-note { display: none; }
}
