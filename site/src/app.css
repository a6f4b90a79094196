.page { max-width: 1280px; margin: 0 auto; padding: 12px 24px 24px; color: var(--ink); outline: none; }
.lost { padding: 4rem 0; text-align: center; }

/* At the bottom, a toast would hide the tries and the prices. */
.over-hunt { --toasts-inset: 0.25rem auto auto 1rem; }

@media (max-width: 860px) {
  .page { padding: 8px 10px 24px; }
}
