.stage {
  overflow: hidden;
  border: var(--line);
  border-radius: 14px;
  background: white;
  box-shadow: 0 3px 0 var(--ink);
}

.yard { display: block; background: var(--sky); width: 100%; }

/* layout.css makes the report as high as its longest message, so larger text needs more there. */
.report h2 { margin: 0 0 2px; font-size: 1.1rem; line-height: 1.3; }
.report p { margin: 0; font-size: 0.9rem; line-height: 1.35; }

.sat h2 { color: var(--sat); }
.stood h2 { color: var(--stood); }
.refused h2, .old_news h2 { color: var(--refused); }

.mends { display: flex; flex-wrap: wrap; gap: 6px; margin-top: 6px; }

@media (max-width: 35em) {
  .mends { flex-wrap: nowrap; gap: 4px; }
  .mends button { flex: 1; height: auto; padding: 3px 6px; white-space: normal; }
}

@media (max-width: 560px) {
  .report h2 { font-size: 0.92rem; line-height: 1.2; }
  .report p { font-size: 0.78rem; line-height: 1.25; }
  .mends button { font-size: 0.72rem; }
}
