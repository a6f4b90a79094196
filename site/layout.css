/* Where the parts of the page go on each size of screen, and how the bars that stay in view keep
   off each other. A view's own sheet has how it looks, and what's inside it.

   In every sheet, a breakpoint that rearranges things is in ems, so that it goes by the browser's
   font. One that makes text smaller is in pixels, so that a larger font never gives smaller text.

   The board has one column up to 53.75em, which is 860px at the usual font. A media query can't use
   a variable, so every query on that width is in this sheet, and they all change together. */

/* ---- Two columns, or one ---- */

.page { max-width: 80rem; margin: 0 auto; padding: 12px 24px 24px; }

.hunt { display: grid; grid-template-columns: minmax(0, 5fr) minmax(31.5rem, 7fr); gap: 24px; align-items: start; }
.watching, .choosing { display: grid; gap: 14px; }
.watching { overflow-anchor: none; } /* The page mustn't scroll along with the notebook. */
.notebook .trials { max-height: max(9rem, 62vh - 19.5rem); overflow-y: auto; }

/* At each width the report is as high as its longest message, so that nothing moves or scrolls as
   the message changes. */
.stage .yard { height: clamp(200px, 38vh, 340px); }
.report { min-height: 7.8rem; padding: 10px 14px; border-top: var(--line); }

/* In one column the report is beside the llama, and the notebook goes last, so that the cards come
   straight after her. */
@media (width <= 53.75em) {
  .page { padding: 8px 10px 24px; }
  .hunt { display: flex; flex-direction: column; align-items: stretch; gap: 10px; }
  .watching, .choosing { display: contents; }

  .stage { display: grid; grid-template-columns: min(42%, 100% - 21rem) minmax(0, 1fr); }
  .stage .yard { height: 100%; }
  .report { min-height: 9.6rem; padding: 8px 10px; border-top: 0; border-left: var(--line); }

  .notebook { order: 1; }
  .notebook .trials { max-height: none; }
  .notebook button.trial { min-height: 36px; }
}

@media (width <= 35em) {
  .stage { grid-template-columns: 42% minmax(0, 1fr); }
}

@media (width <= 25em) {
  .report { min-height: 10.7rem; }
}

@media (width < 20em) {
  .stage { display: block; }
  .stage .yard { height: 150px; }
  .report { min-height: 8.5rem; border-top: var(--line); border-left: 0; }
}

/* One column has smaller notes above the cards. */
@media (width <= 860px) {
  .hunt :is(.gossip, .practice, .known) { font-size: 0.85rem; }
}

/* Two columns on a small laptop have smaller cards, so that all thirty fit. */
@media (width >= 861px) and (height <= 760px) {
  .cards .step { min-height: 0; padding-block: 3px 2px; }
  .cards .step svg { width: 36px; height: 36px; }
  .cards .label { font-size: 0.75rem; line-height: 1.05; }
}

/* ---- The bars that stay in view ----

   Each "room" is how much of the window's height a bar can take up. The page scrolls a focused card
   or the report clear of that, so a bar that grows needs more room here. */

:root {
  /* At the top of the window, where there's no bar. */
  --edge-room: 1rem;

  /* Replay and Give as answer, with the padding that controls.css gives their bar, and a gap. */
  --button-height: 3.5rem;
  --buttons-room: calc(var(--button-height) + 1.5rem);
  --controls-room: var(--buttons-room);

  /* Two lines of the warning that a morning isn't saved (unsaved.css), and a gap. */
  --warning-room: 3rem;

  /* The strip that toasts keep to on a board, with a gap above and below it. */
  --toasts-height: 8.5rem;
  --toasts-gap: 0.25rem;
  --toasts-room: calc(var(--toasts-height) + 2 * var(--toasts-gap));

  scroll-padding-block: var(--edge-room) var(--controls-room);
}

/* The tries and the buttons stay at the bottom. */
.controls { position: sticky; z-index: 2; bottom: 0; }

/* Here controls.css gives the tries a row of their own. */
@media (width < 20em) {
  :root { --tries-room: 2rem; --controls-room: calc(var(--buttons-room) + var(--tries-room)); }
}

/* On a board the warning is above the buttons. On a result it stays at the top, since the prizes
   are far below. */
:root:has(.controls .unsaved) { scroll-padding-bottom: calc(var(--controls-room) + var(--warning-room)); }
:root:has(.result .unsaved) { scroll-padding-top: calc(var(--edge-room) + var(--warning-room)); }
.result .unsaved { position: sticky; z-index: 1; top: 0; }

/* At the bottom, a toast would hide the tries and the prices. So on a board the toasts keep to a
   strip along the top. The list sets its own max-height inline, which only !important overrides. */
.over-hunt {
  --toasts-inset: var(--toasts-gap) auto auto 1rem;
  max-height: var(--toasts-height) !important;
  overflow-y: auto;
}

/* While a toast shows, the buttons don't scroll up into that strip. Where the stage stays in view
   they stop below that instead, so its room mustn't be less than the toasts'. */
.page:has(.toast) .controls { top: var(--stage-room, var(--toasts-room)); }

/* In one column the stage stays at the top, if there's room for it, the cards and the buttons. */
@media (20em <= width <= 53.75em) and (height >= 35em) {
  :root {
    /* The highest .report above, with the stage's border and a gap. */
    --report-room: 12rem;

    /* The yard is up to 42% of the width, and 350 high for 480 across (scene.stet). Then a gap. */
    --yard-room: calc(31vw + 1rem);

    --stage-room: max(var(--report-room), var(--yard-room));
    scroll-padding-top: var(--stage-room);
  }

  .stage { position: sticky; z-index: 3; top: 4px; }

  /* The room that's kept for the stage mustn't make its own words count as out of sight. */
  .report [role="status"] { scroll-margin-top: calc(-1 * var(--stage-room)); }
}
