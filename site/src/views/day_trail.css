.trail {
  display: flex;
  align-items: center;
  gap: 1rem;
  font-size: 0.9rem;
  white-space: nowrap;
}

ol {
  display: flex;
  flex: 1;
  gap: 0.35rem;
  min-width: 0;
  margin: 0;
  padding: 0;
  list-style: none;
}

li {
  flex: 1;
  margin: 0;
  padding: 0.2rem 0.2rem 0;
  border-top: 5px solid var(--desk-line);
  color: var(--muted-foreground);
}

.past {
  border-color: var(--gold);
}

li[aria-current] {
  border-color: var(--primary);
  color: var(--foreground);
  font-weight: 700;
}

.time {
  font-weight: 400;
}

@media (width <= 56rem) {
  li:not([aria-current]) span {
    position: absolute;
    clip-path: inset(50%);
    width: 1px;
    overflow: hidden;
  }
}
