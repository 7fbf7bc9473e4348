.story-end {
  justify-items: center;
  padding-block: 2rem;
  text-align: center;
}

.story-end h2 {
  font-size: 1.8rem;
}

.stars {
  font-size: clamp(1.8rem, 7vw, 2.8rem);
  line-height: 1;
}

.stars span {
  display: inline-block;
  color: var(--desk-line);
  animation: pop 0.5s backwards;
}

.stars .right {
  color: var(--gold);
}

/* Half a star, since the meaning was right. */
.stars .wrong_sound {
  color: transparent;
  background: linear-gradient(90deg, var(--gold) 50%, var(--desk-line) 0) text;
}

.result {
  font-size: 1.1rem;
}

.story-end :global(.next) {
  justify-self: center;
}
