.cause {
  display: grid;
  grid-template-columns: 1fr auto;
  gap: 0.3rem 1rem;
}

.cause :global(.bar) {
  grid-column: 1 / -1;
}

.totals {
  font-weight: 700;
}

.cards {
  margin: 0;
  padding: 0;
  list-style: none;
}

.cards:empty {
  display: none;
}

.cards li {
  display: flex;
  align-items: center;
  gap: 0.6rem;
  margin: 0;
  padding: 0.45rem 0;
  border-top: 1px solid var(--ruling);
}

.sentence {
  flex: 1;
  font-family: var(--font-story);
  font-size: 1.1rem;
}
