.choices {
  display: grid;
  gap: 0.9rem;
  outline: none;
}

.heading {
  display: flex;
  flex-wrap: wrap;
  align-items: center;
  justify-content: space-between;
  gap: 0.5rem 1rem;
  min-height: 4rem;
}

/* The card goes below the prompt if its longest word won't fit beside it. */
.word-card {
  display: flex;
  flex: 1 1 min-content;
  align-items: center;
  gap: 0.6rem;
  max-width: max-content;
  margin: 0;
  padding: 0.4rem 0.6rem;
  border-radius: 1rem;
  background: var(--muted);
  line-height: 1.25;
}

.picture {
  flex: none;
  font-size: 2.1rem;
}

.tiles {
  display: grid;
  grid-template-columns: 1fr 1fr 1fr 1.5fr;
  gap: 0.6rem;
  scroll-margin: 0.5rem;
}

.tile {
  position: relative;
  display: grid;
  place-items: center;
  min-height: 4.2rem;
  padding: 0;
  border: 2px solid var(--ink);
  border-radius: 1rem;
  color: var(--ink);
  background: var(--tint);
  box-shadow: 0 4px 0 var(--ink);
  font-size: clamp(1.25rem, 5vw, 1.7rem);
  font-weight: 700;
  transition: translate 0.1s, box-shadow 0.1s, opacity 0.2s;
}

.tile:enabled:hover {
  translate: 0 -2px;
  box-shadow: 0 6px 0 var(--ink);
}

/* A raised tile still covers where it was, or it would shake under a pointer at its bottom edge. */
.tile:enabled:hover::after {
  content: "";
  position: absolute;
  inset: 0 -2px -4px;
}

.tile:disabled {
  translate: 0 4px;
  box-shadow: none;
  opacity: 0.35;
}

.tile.accepted,
.tile.refused {
  opacity: 1;
}

.accepted::after,
.refused::after {
  position: absolute;
  top: -0.6rem;
  right: -0.4rem;
  width: 1.6rem;
  border-radius: 50%;
  color: var(--paper);
  font-size: 1rem;
  line-height: 1.6rem;
  text-align: center;
}

.accepted::after {
  content: "✓";
  background: var(--right);
}

.refused::after {
  content: "✕";
  background: var(--wrong);
}
