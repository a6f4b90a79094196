.gossip a { white-space: nowrap; }
.gossip, .practice { margin: 0; font-size: 0.95rem; line-height: 1.35; }
.practice { display: flex; flex-wrap: wrap; align-items: center; gap: 4px 10px; }
.practice p { flex: 1 1 9rem; margin: 0; }

.known {
  display: grid;
  grid-template-columns: minmax(0, 1fr) auto;
  align-items: center;
  gap: 2px 10px;
  padding: 6px 10px;
  border-radius: var(--radius);
  background: var(--hover);
  font-size: 0.9rem;
  outline: none;
}

.known p { margin: 0; line-height: 1.35; }
.known button { grid-area: 1 / 2; }
.known ol { display: flex; flex-wrap: wrap; grid-column: 1 / -1; gap: 0 8px; margin: 0; padding: 0; list-style: none; }
.known li { display: flex; align-items: center; gap: 4px; margin: 0; font-weight: 700; }
.known li + li::before { content: "then"; margin-right: 4px; color: var(--faint); font-weight: 400; }
.known svg { width: 28px; height: 28px; }

@media (width < 20em) {
  .known button { grid-area: 3 / 1; justify-self: start; }
}
