.stage {
  overflow: hidden;
  border: var(--line);
  border-radius: 14px;
  background: white;
  box-shadow: 0 3px 0 var(--ink);
}

.yard { display: block; background: var(--sky); width: 100%; height: clamp(200px, 38vh, 340px); }

/* It's as high as its longest message, so that nothing moves as the message changes. */
.report { min-height: 8.2rem; padding: 10px 14px; border-top: var(--line); }
.report h2 { margin: 0 0 2px; font-size: 1.1rem; line-height: 1.3; }
.report p { margin: 0; font-size: 0.9rem; line-height: 1.35; }

.sat h2 { color: var(--sat); }
.stood h2 { color: var(--stood); }
.refused h2 { color: var(--refused); }

.mends { display: flex; flex-wrap: wrap; gap: 6px; margin-top: 6px; }
