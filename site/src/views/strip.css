.strip { display: flex; flex-wrap: wrap; gap: 12px; margin: 0; padding: 0; list-style: none; }

.panel {
  position: relative;
  isolation: isolate;
  display: flex;
  flex: 1 1 22%;
  flex-direction: column;
  align-items: start;
  min-width: 8rem;
  min-height: 21.25rem;
  margin: 0;
  overflow: hidden;
  border: 3px solid var(--ink);
  border-radius: 4px;
  background: var(--sky);
  font-family: var(--font-comic);
  line-height: 1.2;
  break-inside: avoid;
  print-color-adjust: exact;
}

/* Five or six panels sit better in threes than in a row of four with stragglers. The :where
   lets a narrow screen's two across, below, override this. */
:where(.strip:has(> :nth-child(5)):not(:has(> :nth-child(7)))) .panel { flex-basis: 30%; }

.slight { --sky: #ffd9b0; }
.ending { --sky: #f9c6d3; }

.yard { position: absolute; z-index: -1; bottom: 0; width: 100%; height: 74%; }

.caption {
  margin: 0;
  padding: 4px 10px;
  border: solid var(--ink);
  border-width: 0 2px 2px 0;
  background: var(--highlight);
  font-size: 0.85rem;
  font-weight: 700;
}

.thought, .moral { margin: 10px 12px 0; padding: 7px 14px; border: var(--line); background: white; }
.thought { position: relative; align-self: center; border-radius: 22px; text-align: center; }
.slight .thought { font-weight: 700; }
.moral { align-self: center; max-width: 26rem; font-weight: 700; text-wrap: balance; text-align: center; }

/* Two small puffs lead from the thought toward her head. */
.thought::before, .thought::after {
  content: "";
  position: absolute;
  border: var(--line);
  border-radius: 50%;
  background: white;
}

.thought::before { top: calc(100% + 3px); left: calc(50% - 24px); width: 13px; height: 11px; }
.thought::after { top: calc(100% + 16px); left: calc(50% - 11px); width: 9px; height: 8px; }

@media (max-width: 43.75em) {
  .strip { gap: 8px; }
  .panel { flex-basis: 44%; min-height: 15.625rem; }
  .yard { height: 62%; }
  .caption { padding: 3px 6px; }
  .thought, .moral { margin: 8px 6px 0; padding: 5px 8px; }
}

@media (max-width: 700px) {
  .panel { font-size: 0.8rem; }
  .caption { font-size: 0.7rem; }
}
