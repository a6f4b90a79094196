.notebook header { display: flex; flex-wrap: wrap; align-items: center; gap: 6px; }
.notebook h2 { margin: 0 auto 0 0; font: 700 1.1rem var(--font-heading); }
.hint { margin: 6px 0 0; color: var(--faint); font-size: 0.85rem; }

.trials { margin: 6px 0 0; padding: 2px; list-style: none; }
.trials li { margin: 0; }
.trials .divide { margin: 2px 6px 4px; border-bottom: var(--line); color: var(--faint); font-size: 0.8rem; }

.trial {
  display: grid;
  grid-template-columns: 1.4rem minmax(0, 1fr) 2.7rem;
  align-items: center;
  gap: 8px;
  width: 100%;
  min-height: 26px;
  padding: 0 6px;
  border-radius: 6px;
  font-size: 0.85rem;
}

.trail .trial { min-height: 0; padding: 0; font-size: 0.75rem; line-height: 1.0625rem; }

button.trial:hover { background: var(--hover); }
button.trial[aria-current] { background: var(--highlight); }

.count { color: var(--faint); text-align: right; font-variant-numeric: tabular-nums; }
.ending { color: var(--stood); font-weight: 700; text-align: left; }
.ending.sat { color: var(--sat); }

svg { width: 100%; height: 14px; fill: #7fb8b2; }
svg.sat { fill: #dd7ea6; }
.slots { stroke: #cdbfa8; stroke-width: 2; }
.hummed { fill: var(--ink); }
