.page { color: var(--ink); outline: none; }
.lost { padding: 4rem 0; text-align: center; }

.notices { margin-bottom: 10px; padding: 8px 14px; border-radius: var(--radius); background: var(--hover); }

@media print {
  .notices { display: none; }
}
