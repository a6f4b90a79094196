/* This bar stays in view. If it grows, so must --controls-room in layout.css. */
.controls {
  display: grid;
  grid-template-columns: auto 1fr 1fr;
  align-items: center;
  gap: 10px;
  margin: -6px -4px 0;
  padding: 6px 4px 10px;
  background: var(--paper);
}

.controls :global(.unsaved) { grid-column: 1 / -1; }

.tries { display: grid; min-width: 8.5rem; margin: 0; }
.tries span { font: 700 1.5rem/1.1 var(--font-heading); font-variant-numeric: lining-nums; }
.tries small { color: var(--faint); font-size: 0.8rem; }

.big {
  gap: 10px;
  height: auto;
  min-height: var(--button-height);
  border: var(--line);
  box-shadow: 0 3px 0 var(--ink);
  font-size: 1.05rem;
  font-weight: 700;
}

.big span { display: grid; line-height: 1.15; text-align: left; }
.big small { color: inherit; font-size: 0.78rem; font-weight: 400; }
.big:active, .big:disabled { translate: 0 3px; box-shadow: none; }

@media (max-width: 35em) {
  .controls { grid-template-columns: min-content 2fr 3fr; gap: 6px; }
  .tries { min-width: 4.6rem; }
  .tries span { white-space: nowrap; }
  .tries small { line-height: 1.1; }
  .big { min-height: 3.25rem; padding: 0 6px; white-space: normal; }
  .big span { text-align: center; }
  .big :global(svg) { display: none; }
}

@media (width < 20em) {
  .controls { grid-template-columns: 2fr 3fr; align-items: stretch; }
  .tries { display: flex; flex-wrap: wrap; grid-column: 1 / -1; align-items: baseline; gap: 0 10px; }
}

@media (max-width: 560px) {
  .tries span { font-size: 1.05rem; }
  .big { font-size: 0.95rem; }
  .tries small, .big small { font-size: 0.7rem; }
}
