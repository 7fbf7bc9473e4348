.trail {
  display: flex;
  align-items: center;
  gap: 0.2rem 1rem;
  font-size: 0.9rem;
  white-space: nowrap;
}

.day {
  display: flex;
  gap: 0.6rem;
  margin: 0;
}

.here {
  display: none;
}

ol {
  display: flex;
  flex: 1;
  gap: 0.35rem;
  min-width: 0;
  margin: 0;
  padding: 0;
  list-style: none;
}

li {
  flex: 1;
  margin: 0;
}

.place {
  display: flex;
  align-items: center;
  justify-content: center;
  gap: 0.35rem;
  width: 100%;
  min-width: 40px;
  min-height: 44px;
  padding: 0;
  border-top: 5px solid var(--desk-line);
  border-radius: 0 0 0.6rem 0.6rem;
  color: var(--muted-foreground);
  background: var(--paper);
}

.place :global(svg) {
  flex: none;
  width: 1.4rem;
  height: 1.4rem;
}

.place:hover {
  color: var(--primary-text);
}

.past {
  border-color: var(--gold);
}

.place[aria-current] {
  border-color: var(--primary);
  color: var(--foreground);
  font-weight: 700;
}

.chosen {
  color: var(--foreground);
  background: var(--highlighter);
}

.time {
  font-weight: 400;
}

.up-next.up-next {
  gap: 0;
  margin: 0.5rem 0 0;
  padding-block: 0.4rem;
}

/* With less room, the day has its own line, which gives the time and name of the story's place. */
@media (width <= 66rem) {
  .trail {
    flex-direction: column;
    align-items: stretch;
  }

  .here {
    display: inline;
  }

  .time {
    display: none;
  }
}

@media (width <= 44rem) {
  .name {
    display: none;
  }
}
