.hunt { display: grid; grid-template-columns: minmax(0, 5fr) minmax(0, 7fr); gap: 24px; align-items: start; }
.watching, .choosing { display: grid; gap: 14px; }
.gossip { margin: 0; font-size: 0.95rem; line-height: 1.35; }
