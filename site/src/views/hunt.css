.hunt { display: grid; grid-template-columns: minmax(0, 5fr) minmax(0, 7fr); gap: 24px; align-items: start; }
.watching, .choosing { display: grid; gap: 14px; }
.gossip a { white-space: nowrap; }
.gossip, .practice { margin: 0; font-size: 0.95rem; line-height: 1.35; }

/* In one column the notebook goes last, so that the cards come straight after the llama. */
@media (max-width: 860px) {
  .hunt { display: flex; flex-direction: column; align-items: stretch; gap: 10px; }
  .watching, .choosing { display: contents; }
  .gossip, .practice { font-size: 0.85rem; }
}
