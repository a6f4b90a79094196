.help { width: min(36rem, 100vw - 1.5rem); border: var(--line); }
h2 { margin: 0 0 8px; font: 700 1.5rem var(--font-heading); outline: none; }
p { margin: 0; color: inherit; }
p + p { margin-top: 6px; }

ul { display: grid; gap: 10px; margin: 12px 0; padding: 0; list-style: none; }
li { display: flex; align-items: center; gap: 12px; margin: 0; line-height: 1.35; }
svg { flex: none; width: 44px; }

@media (hover: none) {
  .keys { display: none; }
}
