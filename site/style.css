@import "stet/look";
@import "./layout.css";

@palette { color: #c2366f; gray: warm }

:root {
  --ink: #33262b;
  --paper: #fdf6e7;
  --sky: #c4e6ec;
  --hover: #f6ebd0;
  --highlight: #ffe59a;
  --faint: #6f6257;
  --sat: #b02a63;
  --stood: #14756f;
  --refused: #b8361c;
  --line: 2px solid var(--ink);
  --radius: 10px;
  --font-heading: "Iowan Old Style", "Palatino Linotype", Palatino, Georgia, "DejaVu Serif", serif;
  --font-comic: "Chalkboard SE", "Comic Neue", "Comic Sans MS", "DejaVu Sans", sans-serif;
}

:root, body { background: var(--paper); }

/* The outline that every drawing has. */
.inked { stroke: var(--ink); stroke-width: 3; stroke-linejoin: round; stroke-linecap: round; }

button:not(.plain, .primary, .ghost, .danger) { border: var(--line); background: white; color: var(--ink); line-height: 1.1; }

@media (hover: hover) {
  button:not(.plain, .primary, .danger):enabled:hover { background: var(--highlight); }
}
