@import "stet/look";
@import "./inks.css";
@import "./toggles.css";

@palette { color: #b5452f; gray: warm }

:root {
  --paper: #efe0bf;
  --cream: #faf0d8;
  --ink: #47322f;
  --red: #b9493a;
  --gold: #dfae52;
  --radius: 4px;
  --font-sans: "Iowan Old Style", "Palatino Linotype", Palatino, Georgia, "Liberation Serif", serif;
  --font-heading: Superclarendon, Rockwell, "Bookman Old Style", "DejaVu Serif", Georgia, serif;
}

body { display: grid; place-items: center; min-height: 100dvh; margin: 0; background: #3b2f2c; }

/* The poster is measured in ems, so that one font size fits all of it to the window. */
.poster {
  position: relative;
  box-sizing: border-box;
  width: 78em;
  padding: 0.9em;
  font-size: min(100vw / 80, 100dvh / 53.4);
  line-height: 1.25;
  color: var(--ink);
  background: var(--paper);
  box-shadow: inset 0 0 2.5em #b8935566, 0 0.4em 2em #0008;
}

.picture {
  position: relative;
  aspect-ratio: 1200 / 520;
  overflow: hidden;
  outline: 0.15em solid var(--ink);
  user-select: none;
  -webkit-user-select: none;
}

/* This is the wear on the poster: bare specks of paper, two old folds, and a bleached corner. */
.picture::after {
  content: "";
  position: absolute;
  inset: 0;
  pointer-events: none;
  will-change: transform;
  background:
    url(./grain.svg),
    linear-gradient(90deg, #0000 40.6%, #fff6e055 40.7%, #47322f14 40.85%, #0000 41.6%),
    linear-gradient(#0000 71.6%, #fff6e040 71.8%, #47322f10 72.1%, #0000 73.5%),
    radial-gradient(at 92% 0, #fff4d866, #fff4d814 60%);
}

.console {
  display: grid;
  grid-template: "menu prompt band band" auto "menu keys back bell" 1fr "pace keys back bell" auto / 15em 1fr 4em 11.6em;
  gap: 0.4em 0.7em;
  padding: 0.6em 0.4em 0.2em;
}

.prompt { grid-area: prompt; align-content: center; max-width: none; margin: 0; font-size: 1.2em; font-style: italic; text-align: center; }

/* A touch is lost if what it began on is removed, as a button's icon may be. */
button * { pointer-events: none; }

/* Dialogs and toasts keep their size when the poster shrinks. */
dialog, .toast { font-size: 1rem; color: var(--ink); background: var(--cream); }
dialog { border: 4px double var(--ink); }
dialog button:not(.primary, .danger, .ghost) { color: var(--ink); background: var(--paper); border: 1px solid #47322f55; }
.toasts { --toasts-inset: 6.5rem 1rem auto auto; }

@media (prefers-reduced-motion: reduce) {
  .floating-note { display: none; }
}

/* A phone that's turned sideways has the table and the keys on the left, and the rest beside them.
   Nothing here is set smaller than 0.9em, which is over 11px. */
@media (min-width: 560px) and (max-height: 560px) {
  .poster {
    display: grid;
    grid-template:
      "picture tickets tickets tickets" auto
      "picture menu menu menu" 1fr
      "cloth prompt prompt prompt" 3.9em
      "cloth band band pace" auto
      "keys back bell bell" 5.6em / minmax(0, 11fr) minmax(3.6em, 1fr) 1.25fr 2.55fr;
    gap: 0.25em 0.5em;
    width: min(100%, 68em);
    min-height: 100dvh;
    padding: 0.4em;
    font-size: max(12.5px, min(100vw / 68, 100dvh / 32));
  }

  .picture { grid-area: picture; aspect-ratio: auto; container-type: size; }
  .picture text { font-size: 24px; }
  .console { display: contents; }
  .prompt { font-size: 1em; }
}

/* On a small one the keys have to keep their 44px, and the picture gets less of the width. */
@media (min-width: 560px) and (max-width: 700px) and (max-height: 560px) {
  .poster { grid-template-columns: minmax(0, 1fr) 3.6em 4.2em 9em; font-size: 12.5px; }

  /* Only the sky has room for a notice. */
  .toasts { --toasts-inset: 0 auto auto 0.5rem; }
  .toast { padding-block: 0.25rem; font-size: 12.5px; }
}

/* The smallest has its menu below the screen. */
@media (min-width: 560px) and (max-width: 639px) and (max-height: 560px) {
  .poster {
    grid-template:
      "picture tickets tickets" auto
      "picture prompt prompt" 1fr
      "cloth pace pace" auto
      "cloth back band" auto
      "keys bell bell" 4.8em
      "menu menu menu" 9em / minmax(0, 1fr) 4.4em 6.7em;
    min-height: calc(100dvh + 9.25em);
  }
}

@media (max-width: 559px), (max-width: 700px) and (min-height: 561px) {
  .console { grid-template: "prompt prompt back" "keys keys keys" "menu band band" "menu bell bell" 1fr "pace pace pace" / minmax(min-content, calc(50% - 0.4em)) 1fr 6em; gap: 0.8em; padding-inline: 0; }
  .prompt { min-height: 3em; font-size: 1em; }
  body { place-items: stretch; }
  .poster { width: 100%; min-width: 0; padding: 0.5em; font-size: 14px; }
  .picture { aspect-ratio: 1200 / 660; }
}
