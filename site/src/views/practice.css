.across {
  grid-column: 1 / -1;
}

.book {
  border-radius: var(--radius-panel);
  background: var(--paper);
  box-shadow: var(--lift);
}

.notebook {
  --indent: 3rem;
  --least-lines: 8;
  position: relative;
  padding: 0.5rem 0 1rem;
  font-size: 1.2rem;
}

/* The red margin of an exercise book. */
.notebook::before {
  content: "";
  position: absolute;
  inset: 0 auto 0 calc(var(--indent) - 0.8rem);
  border-left: 2px solid var(--margin-line);
}

@media (width <= 56rem) {
  .notebook {
    --indent: 1.7rem;
    --least-lines: 0;
    font-size: 1.05rem;
  }
}

.beside {
  position: sticky;
  top: 0.5rem;
}
