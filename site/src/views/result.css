.result, .other { display: grid; gap: 16px; }
.other { margin-top: 16px; }
.result > header { display: flex; flex-wrap: wrap; align-items: center; gap: 8px; }
hgroup { margin-right: auto; }
hgroup p { margin: 0; color: var(--faint); }
.actions { display: flex; flex-wrap: wrap; gap: 8px; }

h2 { margin: 0; color: var(--sat); font: 700 1.6rem var(--font-heading); outline: none; }
h3 { margin: 0; font: 700 1.2rem var(--font-heading); }

.offer {
  display: flex;
  flex-wrap: wrap;
  align-items: center;
  gap: 8px 12px;
  padding: 8px 14px;
  border-radius: var(--radius);
  background: var(--hover);
}

.offer p { flex: 1 1 12rem; margin: 0; }
.withheld { display: block; margin-top: 10px; font-size: 0.85rem; }

.recap p, .recap ul { margin: 6px 0 0; }
.recap p { color: var(--faint); }

.scores {
  display: grid;
  grid-template-columns: repeat(auto-fit, minmax(min(100%, 19rem), 1fr));
  align-items: start;
  gap: 12px;
}

.scores section { padding: 14px; border: var(--line); border-radius: 14px; background: white; }
.scores p { margin: 0; color: var(--faint); }

.award ul { display: grid; gap: 8px; margin: 12px 0; padding: 0; list-style: none; }
.award li { display: flex; align-items: center; gap: 10px; margin: 0; font-weight: 700; }
.award .missed { color: var(--faint); font-weight: 400; }
.award p:not(.counted) { font-size: 0.85rem; }
.prize { display: block; width: 64px; margin: 12px 0; }
.badge-art { flex: none; width: 26px; }

@media print {
  .actions, .offer, .recap, .scores { display: none; }
  .other { break-inside: avoid; }
}
