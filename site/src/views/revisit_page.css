.current {
  border-color: var(--primary);
}

.waiting {
  border-style: dashed;
  opacity: 0.55;
}

.revisit :global(.passage) {
  font-size: clamp(1.05rem, 2vw, 1.25rem);
}

/* In one column, the gap that's nearest the buttons has to be the one that they fill. */
@media (width <= 56rem) {
  .waiting {
    display: none;
  }
}
