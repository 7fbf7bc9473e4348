.nouns,
.starts {
  display: grid;
  gap: 0.4rem;
}

.nouns {
  grid-template-columns: repeat(4, minmax(0, 1fr));
}

.option {
  display: grid;
  padding: 0.55rem 0.9rem;
  border: 2px solid var(--border);
  border-radius: 0.8rem;
}

.option[aria-pressed="true"] {
  border-color: var(--primary);
  background: var(--current-line);
}

.nouns .option {
  justify-items: center;
  gap: 0;
  padding-inline: 0;
  font-size: min(0.9rem, 4vw);
}

.emoji {
  font-size: 1.7rem;
}

.starts .option {
  font-family: var(--font-story);
  font-size: 1.15rem;
}

.result {
  display: grid;
  align-content: start;
  gap: 0.6rem;
  min-height: 12.5rem;
}

.result p {
  padding-inline: 1rem;
}

.result :global(.passage) {
  font-size: clamp(1.1rem, 2.2vw, 1.6rem);
}

@media (width > 56rem) {
  .try-it.try-it {
    grid-template-columns: 2fr 3fr;
    gap: 1.5rem;
  }

  h2,
  .nouns {
    grid-column: 1 / -1;
  }

  .nouns {
    grid-template-columns: repeat(11, minmax(0, 1fr));
  }

  .starts {
    grid-area: 3 / 1;
  }
}
