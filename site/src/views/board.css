.board { display: grid; gap: 12px; align-content: start; }

.tools { display: flex; flex-wrap: wrap; align-items: center; gap: 6px; }
.tools span { font-weight: 700; margin-right: 2px; }
.tools small { margin-left: auto; color: var(--faint); }

@media (hover: none), (max-width: 71.875em) {
  .tools small { display: none; }
}

/* Six across, or as many as can each hold the longest word, which is "sunglasses". A card is at
   least a seventh of the row because the gaps take room too: seven then never fit, and six do. */
.cards {
  --most-across: 6;
  --narrowest-card: 4.8rem;
  display: grid;
  grid-template-columns:
    repeat(auto-fill, minmax(max(var(--narrowest-card), 100% / (var(--most-across) + 1)), 1fr));
  grid-auto-rows: 1fr;
  gap: 10px 8px;
  margin: 0;
  padding: 0;
  list-style: none;
}

.cards li { display: grid; margin: 0; }

/* A narrow card gives up the padding at its sides before it breaks a word. */
.step {
  --word-width: 4.65rem; /* "sunglasses", and the card's border */
  position: relative;
  display: grid;
  grid-template-rows: auto 1fr;
  place-items: center;
  gap: 0;
  min-height: 98px;
  padding: 8px min(3px, (100% - var(--word-width)) / 2) 4px;
  border: var(--line);
  border-radius: var(--radius);
  background: white;
  box-shadow: 0 3px 0 var(--ink);
  color: var(--ink);
  text-align: center;
  user-select: none;
  cursor: pointer;
}

.step svg { width: 50px; height: 50px; }
.label { font-size: 0.8rem; line-height: 1.15; font-weight: 600; white-space: normal; overflow-wrap: anywhere; }
.place { position: absolute; top: 3px; left: 6px; font-size: 0.75rem; font-weight: 700; }
.treat { background: #e3f4d2; }

.step[aria-pressed="false"] {
  border: 2px dashed #bfb09a;
  background: none;
  box-shadow: none;
  color: #75675b;
  translate: 0 3px;
}

.step[aria-pressed="false"] svg { filter: grayscale(1); opacity: 0.3; }
.step[aria-pressed="false"] .label { font-weight: 400; text-decoration: line-through #bfb09a; }

.now { background: var(--highlight); translate: 0 -3px; box-shadow: 0 6px 0 var(--ink); }
.step.stuck { border-color: var(--refused); box-shadow: 0 3px 0 var(--refused); background: #ffece6; }

.mark {
  position: absolute;
  top: -8px;
  right: -3px;
  padding: 0 6px;
  border-radius: 9px;
  background: var(--ink);
  color: white;
  font-size: 0.7rem;
  font-weight: 700;
  line-height: 1.125rem;
  white-space: nowrap;
}

.mark:empty { display: none; }
.mark.stuck { background: var(--refused); }
.matters { background: var(--stood); }
.hummed { background: var(--sat); }

@media (prefers-reduced-motion: no-preference) {
  .step { transition: translate 0.08s, box-shadow 0.08s; }
}

@media (max-width: 560px) {
  .tools { gap: 4px; font-size: 0.85rem; }
  .cards { --most-across: 5; --narrowest-card: 3.98rem; gap: 9px 5px; }
  .step { min-height: 0; padding: 9px 0 3px; }
  .step svg { width: 36px; height: 36px; }
  .label { font-size: 0.68rem; line-height: 1.1; }
  .place { top: 1px; left: 4px; font-size: 0.65rem; }
  .mark { padding: 0 4px; font-size: 0.62rem; line-height: 0.9375rem; }
}
