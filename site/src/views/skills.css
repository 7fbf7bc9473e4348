.skills.skills {
  grid-template-columns: 1fr 1fr;
  gap: 1.5rem;
}

.skill {
  display: grid;
  grid-template-rows: 1fr auto auto;
  gap: 0.35rem;
}

h3 {
  font-size: 1rem;
}

.figure {
  font-size: 0.9rem;
}

.bar {
  height: 0.6rem;
  overflow: hidden;
  border-radius: 1rem;
  background: var(--tint, var(--muted));
}

.bar div {
  height: 100%;
  border-radius: inherit;
  background: var(--ink, var(--gold));
  transition: width 0.5s;
}
