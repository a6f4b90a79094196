.result { display: grid; gap: 16px; }
h2 { margin: 0; font: 700 1.9rem var(--font-heading); outline: none; }
