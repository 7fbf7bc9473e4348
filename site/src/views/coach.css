.response {
  display: grid;
  gap: 0.8rem;
}

.response:empty {
  margin-top: -1rem;
}

/* The page scrolls to this mark, since the response itself may be taller than the screen. */
.start {
  position: absolute;
  scroll-margin: 0.5rem;
}

.replies {
  display: grid;
  grid-template-columns: 1fr 1fr;
  gap: 0.6rem;
  margin-top: 0.3rem;
  /* As far as the bottom of their note. */
  scroll-margin: 0.8rem;
}

.reply {
  position: relative;
  display: grid;
  gap: 0;
  height: auto;
  min-height: 3.6rem;
  align-content: center;
  border: 2px solid var(--border);
  background: var(--paper);
  font-size: 1.2rem;
  font-weight: 700;
}

.next {
  justify-self: end;
  min-width: 9rem;
  min-height: 3rem;
  font-size: 1.1rem;
  scroll-margin: 1rem;
}
