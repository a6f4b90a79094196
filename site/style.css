@import "stet/look";

/* In every sheet, a breakpoint that rearranges things is in ems, so that it goes by the browser's
   font. One that makes text smaller is in pixels, so that a larger font never gives smaller text. */

@palette { color: #c2366f; gray: warm }

:root {
  --ink: #33262b;
  --paper: #fdf6e7;
  --sky: #c4e6ec;
  --hover: #f6ebd0;
  --highlight: #ffe59a;
  --faint: #6f6257;
  --sat: #b02a63;
  --stood: #14756f;
  --refused: #b8361c;
  --line: 2px solid var(--ink);
  --radius: 10px;
  --font-heading: "Iowan Old Style", "Palatino Linotype", Palatino, Georgia, "DejaVu Serif", serif;
  --font-comic: "Chalkboard SE", "Comic Neue", "Comic Sans MS", "DejaVu Sans", sans-serif;
}

:root, body { background: var(--paper); }

/* The outline that every drawing has. */
.inked { stroke: var(--ink); stroke-width: 3; stroke-linejoin: round; stroke-linecap: round; }

button:not(.plain, .primary, .ghost, .danger) { border: var(--line); background: white; color: var(--ink); line-height: 1.1; }

@media (hover: hover) {
  button:not(.plain, .primary, .danger):enabled:hover { background: var(--highlight); }
}

/* The bars that stay in view mustn't cover a card that the keyboard moves to. */
:root { --controls-room: 5rem; scroll-padding-block: 1rem var(--controls-room); }
:root:has(.controls .unsaved) { scroll-padding-bottom: calc(var(--controls-room) + 3rem); }
:root:has(.result .unsaved) { scroll-padding-top: 4rem; }

@media (width < 20em) {
  :root { --controls-room: 7rem; }
}

/* Here the stage stays in view too (stage.css), and is as high as its report or its picture. */
@media (20em <= width <= 53.75em) and (min-height: 35em) {
  :root { --stage-room: max(12rem, 31vw + 1rem); scroll-padding-top: var(--stage-room); }
}

