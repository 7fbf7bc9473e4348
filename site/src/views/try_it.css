.nouns,
.starts {
  display: grid;
  gap: 0.4rem;
}

.nouns {
  grid-template-columns: repeat(4, minmax(0, 1fr));
}

.option {
  display: grid;
  padding: 0.55rem 0.9rem;
  border: 2px solid var(--border);
  border-radius: 0.8rem;
}

.option[aria-pressed="true"] {
  border-color: var(--primary);
  background: var(--current-line);
}

.nouns .option {
  justify-items: center;
  gap: 0;
  padding-inline: 0;
  font-size: 0.9rem;
}

.emoji {
  font-size: 1.7rem;
}

.starts .option {
  font-family: var(--font-story);
  font-size: 1.15rem;
}

.result :global(.passage) {
  font-size: clamp(1.1rem, 2.2vw, 1.5rem);
}
