header { display: flex; flex-wrap: wrap; align-items: center; gap: 6px 12px; margin-bottom: 14px; }
h1 { margin: 0 auto 0 0; font: 700 clamp(1.3rem, 4vw, 1.9rem) var(--font-heading); }

nav { display: flex; flex-wrap: wrap; gap: 4px; }

a {
  display: grid;
  flex: 1;
  place-content: center;
  min-width: 3rem;
  min-height: 44px;
  padding: 0 10px;
  border: 2px solid transparent;
  border-radius: var(--radius);
  color: var(--ink);
  font-size: 0.85rem;
  font-weight: 700;
  line-height: 1.3;
  text-align: center;
  text-decoration: none;
}

a:hover { background: var(--hover); }
a[aria-current] { border-color: var(--ink); background: white; }

.tassels { display: flex; justify-content: center; align-items: center; }

@media (max-width: 35em) {
  header { margin-bottom: 8px; }
  nav { flex-basis: 100%; gap: 0; }
  a { min-width: fit-content; padding: 0 2px; }
}

@media print {
  header { display: none; }
}
