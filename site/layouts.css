/* Every rule that depends on the window's size is in this file. The layouts are:

     Laptop        over 700px wide, and over 560px high
     Sideways      from 560px wide, and up to 560px high
       small       the same, up to 700px wide
       smallest    the same, up to 639px wide
     Upright       any other size

   Each has one block below, which adds to any above it that also match. The laptop's comes first,
   and goes with each control's own sheet. Two more blocks cut across the phones' layouts.

   A media query can't use a variable, so to move a boundary, change its number in each @media line
   that has it. 559px wide and 561px high are the far sides of 560px, so they move with it.
   src/app.tests tries the sideways layouts near their boundaries.

   The controls' own sheets come after this one, so a selector begins with .poster to outrank them. */

/* Laptop */

body { display: grid; place-items: center; min-height: 100dvh; margin: 0; background: #3b2f2c; }

/* The poster is measured in ems, so that one font size fits all of it to the window. */
.poster {
  position: relative;
  box-sizing: border-box;
  width: 78em;
  padding: 0.9em;
  font-size: min(100vw / 80, 100dvh / 53.4);
  line-height: 1.25;
  color: var(--ink);
  background: var(--paper);
  box-shadow: inset 0 0 2.5em #b8935566, 0 0.4em 2em #0008;
}

.picture {
  position: relative;
  aspect-ratio: 1200 / 520;
  overflow: hidden;
  outline: 0.15em solid var(--ink);
  user-select: none;
  -webkit-user-select: none;
}

.console {
  display: grid;
  grid-template: "menu prompt band band" auto "menu keys back bell" 1fr "pace keys back bell" auto / 15em 1fr 4em 11.6em;
  gap: 0.4em 0.7em;
  padding: 0.6em 0.4em 0.2em;
}

.prompt { grid-area: prompt; align-content: center; max-width: none; margin: 0; font-size: 1.2em; font-style: italic; text-align: center; }

.toasts { --toasts-inset: 6.5rem 1rem auto auto; }

/* Any phone, upright or sideways */
@media (max-width: 700px), (max-height: 560px) {
  .poster .toggle { min-height: 34px; }
  .poster .pace button { min-width: 32px; }
  .poster .pace kbd { display: none; }

  .poster .service { grid-template-columns: 1fr 1fr; }
  .poster .service svg { width: 1.9em; height: 1.9em; }
  .poster .service button { gap: 0.2em; padding: 0.2em; }
}

/* Upright: one part is below another, on a page that may have to be scrolled. */
@media (max-width: 559px), (max-width: 700px) and (min-height: 561px) {
  body { place-items: stretch; }
  .poster { width: 100%; min-width: 0; padding: 0.5em; font-size: 14px; }
  .picture { aspect-ratio: 1200 / 660; }
  .poster h1 { width: 94%; }

  .poster .cloth { padding-inline: 0; }
  .poster .place { min-height: 5.4em; margin: 0; padding-inline: 0.1em; font-size: 0.9em; }
  .poster .place :is(.number, i) { display: none; }
  .poster .pair { grid-template-columns: repeat(auto-fit, minmax(32px, 1fr)); gap: 1px; margin: 0 1.5px; font-size: 11px; }

  .console { grid-template: "prompt prompt back" "keys keys keys" "menu band band" "menu bell bell" 1fr "pace pace pace" / minmax(min-content, calc(50% - 0.4em)) 1fr 6em; gap: 0.8em; padding-inline: 0; }
  .prompt { min-height: 3em; font-size: 1em; }
  .poster .keys { min-height: 8.5em; }

  .poster .courses { padding: 0.3em; font-size: 0.86em; }
  .poster .courses li { padding-block: 0.08em; line-height: inherit; }

  .poster .pace { gap: 0.5em; }
  .poster .pace :is(b, button) { font-size: 1em; }

  .poster .tickets { display: grid; grid-template-columns: 1fr 1fr; align-items: start; gap: 0.8em; margin-top: 0.6em; }
  .poster .tickets > div { position: static; }
  .poster .tickets button { min-height: 2.8em; padding-inline: 0.5em; }
}

/* Sideways: the table and the keys are on the left, and the rest is beside them.
   Nothing here is set smaller than 0.9em, which is over 11px. */
@media (min-width: 560px) and (max-height: 560px) {
  .poster {
    display: grid;
    grid-template:
      "picture tickets tickets tickets" auto
      "picture menu menu menu" 1fr
      "cloth prompt prompt prompt" 3.9em
      "cloth band band pace" auto
      "keys back bell bell" 5.6em / minmax(0, 11fr) minmax(3.6em, 1fr) 1.25fr 2.55fr;
    gap: 0.25em 0.5em;
    width: min(100%, 68em);
    min-height: 100dvh;
    padding: 0.4em;
    font-size: max(12.5px, min(100vw / 68, 100dvh / 32));
  }

  .picture { grid-area: picture; aspect-ratio: auto; container-type: size; }
  .picture text { font-size: 24px; }

  /* The title has whatever sky is left above the banners. */
  .poster h1 { top: 0.4em; width: clamp(0px, (100cqh - 34cqw) * 6, 58%); }

  .poster .cloth { grid-area: cloth; margin-top: 0; padding: 0 1em 0.8em; }
  .poster .place { gap: 0.1em; margin: 0; padding: 0.1em 0.2em 0; border-width: 0 0.12em 0.12em; }
  .poster .place :is(.number, i) { display: none; }
  .poster .place svg { height: 0.6em; }
  .poster .wearing { max-width: 100%; overflow: hidden; white-space: nowrap; text-overflow: ellipsis; }

  .poster .pair { gap: 2px; margin-inline: 0.2em; font-size: 0.9em; }
  .poster .pair button { flex-wrap: wrap; align-content: center; gap: 1px 0.3em; }
  .poster .pair button > * { order: -1; }
  .poster .band button { padding-inline: 0.3em; font-size: 0.9em; white-space: normal; }
  .poster .toggle kbd { font-size: 1em; }

  .console { display: contents; }
  .prompt { font-size: 1em; }
  .poster .keys { min-height: 0; }
  .poster .pace b { display: none; }

  .poster .courses { align-content: space-evenly; padding-block: 0; }
  .poster .courses li { line-height: inherit; }
  .poster .courses :is(b, i) { font-size: 0.9em; }

  .poster .tickets { grid-area: tickets; display: grid; grid-template-columns: 1fr 1fr; gap: 0.4em; }
  .poster .tickets > div { position: static; }
  .poster .tickets button { min-height: 32px; padding: 0 0.4em; font-size: 0.9em; line-height: 1.1; text-align: start; white-space: normal; }
}

/* Sideways and small: the keys have to keep their 44px, and the picture gets less of the width. */
@media (min-width: 560px) and (max-width: 700px) and (max-height: 560px) {
  .poster { grid-template-columns: minmax(0, 1fr) 3.6em 4.2em 9em; font-size: 12.5px; }
  .poster .cloth { padding-inline: 0.4em; }
  .poster .wearing { height: 2.2em; line-height: 1.1; white-space: normal; }

  /* Only the sky has room for a notice. */
  .toasts { --toasts-inset: 0 auto auto 0.5rem; }
  .toasts .toast { padding-block: 0.25rem; font-size: 12.5px; }
}

/* Sideways and smallest: the menu is below the screen. */
@media (min-width: 560px) and (max-width: 639px) and (max-height: 560px) {
  .poster {
    grid-template:
      "picture tickets tickets" auto
      "picture prompt prompt" 1fr
      "cloth pace pace" auto
      "cloth back band" auto
      "keys bell bell" 4.8em
      "menu menu menu" 9em / minmax(0, 1fr) 4.4em 6.7em;
    min-height: calc(100dvh + 9.25em);
  }

  .poster .service { grid-template-columns: 4.2em 1fr; gap: 0.3em; }
  .poster .tickets button { gap: 0.25em; padding-inline: 0.2em; }
}

/* A phone has no letters to press. A wide, low window with a mouse keeps them. */
@media (max-width: 700px), (max-height: 560px) and (pointer: coarse) {
  .poster .pair button { flex-direction: column; gap: 1px; }
  .poster .toggle kbd { display: none; }
}
