.twins {
  display: grid;
  grid-template-columns: repeat(auto-fit, minmax(9rem, 1fr));
  gap: 0.6rem;
  margin: 0;
  padding: 0;
  list-style: none;
}

li {
  display: grid;
  justify-items: center;
  align-content: start;
  gap: 0.3rem;
  margin: 0;
  padding: 0.8rem 0.5rem;
  border: 2px solid var(--border);
  border-radius: 1rem;
  text-align: center;
}

.words {
  font-family: var(--font-story);
  font-size: 1.3rem;
}

.sound {
  color: var(--muted-foreground);
  font-size: 0.9rem;
}
