.page { background: var(--paper); color: var(--ink); max-width: 1280px; margin: 0 auto; padding: 12px 24px 32px; }

.hunt { display: grid; grid-template-columns: minmax(0, 5fr) minmax(0, 7fr); gap: 24px; align-items: start; }
.watching, .choosing { display: grid; gap: 14px; }

.gossip { margin: 0; font-size: 0.95rem; line-height: 1.35; }
.lost { padding: 4rem 0; text-align: center; }
