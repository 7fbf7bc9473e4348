.opening {
  --current-line: transparent;
  position: relative;
  margin: 0;
  padding: 0.5rem 0.4rem;
  border: 2px solid var(--border);
  border-radius: 1rem;
  background: var(--paper);
}

figcaption {
  display: flex;
  flex-wrap: wrap;
  align-items: center;
  gap: 0 0.6rem;
  min-height: 2rem;
  margin: 0;
  padding: 0 0.6rem;
  color: var(--foreground);
  font-size: 0.95rem;
  font-weight: 700;
}

.sketch {
  position: absolute;
  top: -0.8rem;
  right: 1rem;
  padding: 0 0.3rem;
  background: var(--paper);
  font-size: 1.5rem;
  line-height: 1;
}

.sketch:empty {
  display: none;
}

.opening :global(.passage) {
  --rule: 1.85em;
  font-size: 1.08rem;
}

.opening .also {
  padding: 0.3rem 0.7rem 0;
  color: var(--muted-foreground);
  font-size: 0.85rem;
}
