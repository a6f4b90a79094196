.cactus { fill: none; stroke: #6f9f62; stroke-width: 9; stroke-linecap: round; }

.noise {
  font: 800 24px var(--font-comic);
  fill: var(--ink);
  stroke: white;
  stroke-width: 5;
  stroke-linejoin: round;
  paint-order: stroke;
}

.hum { fill: #c92a6b; }

@media (prefers-reduced-motion: no-preference) {
  .prop { animation: pop 0.12s ease-out; }
}

@keyframes pop { from { scale: 0.7; } }
