/* This stays in view. If it grows, so must --warning-room in layout.css. */
.unsaved {
  margin: 0;
  padding: 3px 10px;
  border-radius: var(--radius);
  background: var(--refused);
  color: white;
  font-size: 0.8rem;
  font-weight: 700;
  line-height: 1.2;
}

@media print {
  .unsaved { display: none; }
}
