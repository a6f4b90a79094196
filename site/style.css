@import "stet/look";

@palette { color: #c2366f; gray: warm }

:root {
  --ink: #33262b;
  --paper: #fdf6e7;
  --line: 2px solid var(--ink);
  --radius: 10px;
  --font-heading: "Iowan Old Style", "Palatino Linotype", Palatino, Georgia, "DejaVu Serif", serif;
  --font-comic: "Chalkboard SE", "Comic Neue", "Comic Sans MS", "DejaVu Sans", sans-serif;
}

body { background: var(--paper); color: var(--ink); }

/* The outline that every drawing has. */
.inked { stroke: var(--ink); stroke-width: 3; stroke-linejoin: round; stroke-linecap: round; }
