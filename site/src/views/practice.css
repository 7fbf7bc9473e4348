.practice {
  display: grid;
  grid-template-columns: minmax(0, 1fr) minmax(0, 1fr);
  align-items: start;
  gap: 0.8rem 1.25rem;
}

.across {
  grid-column: 1 / -1;
}

.notebook {
  --indent: 3rem;
  position: relative;
  padding: 0.5rem 0 1rem;
  border-radius: var(--radius-panel);
  background: var(--paper);
  box-shadow: var(--lift);
  font-size: 1.2rem;
}

/* The red margin of an exercise book. */
.notebook::before {
  content: "";
  position: absolute;
  inset: 0 auto 0 calc(var(--indent) - 0.8rem);
  border-left: 2px solid var(--margin-line);
}

@media (max-width: 56rem) {
  .practice {
    grid-template-columns: minmax(0, 1fr);
    gap: 0.75rem;
  }

  .notebook {
    --indent: 1.7rem;
    font-size: 1.05rem;
  }
}
