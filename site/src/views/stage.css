.stage {
  overflow: hidden;
  border: var(--line);
  border-radius: 14px;
  background: white;
  box-shadow: 0 3px 0 var(--ink);
}

.yard { display: block; background: var(--sky); width: 100%; height: clamp(200px, 38vh, 340px); }

/* It's as high as its longest message, so that nothing moves or scrolls as the message changes. */
.report { min-height: 7.8rem; padding: 10px 14px; border-top: var(--line); }
.report h2 { margin: 0 0 2px; font-size: 1.1rem; line-height: 1.3; }
.report p { margin: 0; font-size: 0.9rem; line-height: 1.35; }

.sat h2 { color: var(--sat); }
.stood h2 { color: var(--stood); }
.refused h2, .old_news h2 { color: var(--refused); }

.mends { display: flex; flex-wrap: wrap; gap: 6px; margin-top: 6px; }

@media (max-width: 53.75em) {
  .stage { display: grid; grid-template-columns: min(42%, 100% - 21rem) minmax(0, 1fr); }
  .yard { height: 100%; }
  .report { min-height: 9.6rem; padding: 8px 10px; border-top: 0; border-left: var(--line); }
}

@media (max-width: 35em) {
  .stage { grid-template-columns: 42% minmax(0, 1fr); }
  .mends { flex-wrap: nowrap; gap: 4px; }
  .mends button { flex: 1; height: auto; padding: 3px 6px; white-space: normal; }
}

@media (max-width: 25em) {
  .report { min-height: 10.7rem; }
}

@media (width < 20em) {
  .stage { display: block; }
  .yard { height: 150px; }
  .report { min-height: 8.5rem; border-top: var(--line); border-left: 0; }
}

@media (max-width: 560px) {
  .report h2 { font-size: 0.92rem; line-height: 1.2; }
  .report p { font-size: 0.78rem; line-height: 1.25; }
  .mends button { font-size: 0.72rem; }
}

/* She stays in sight while the cards and the buttons scroll, if there's room for them all. */
@media (20em <= width <= 53.75em) and (min-height: 35em) {
  .stage { position: sticky; z-index: 3; top: 4px; }

  /* The room that's kept for the stage mustn't make its own words count as out of sight. */
  [role="status"] { scroll-margin-top: calc(-1 * var(--stage-room)); }
}
