.icon { width: 24px; height: 24px; color: var(--ink); stroke-width: 1.4; }
