.page { max-width: 80rem; margin: 0 auto; padding: 12px 24px 24px; color: var(--ink); outline: none; }
.lost { padding: 4rem 0; text-align: center; }

.notices { margin-bottom: 10px; padding: 8px 14px; border-radius: var(--radius); background: var(--hover); }

/* At the bottom, a toast would hide the tries and the prices. So toasts keep to a strip along the
   top, and while one shows, those don't scroll up into it. */
.over-hunt { --toasts-inset: 0.25rem auto auto 1rem; max-height: 8.5rem !important; overflow-y: auto; }
.page:has(:global(.toast)) :global(.controls) { top: var(--stage-room, 9rem); }

@media (max-width: 53.75em) {
  .page { padding: 8px 10px 24px; }
}

@media print {
  .notices { display: none; }
}
