.passage {
  --rule: 2.15em;
  min-height: calc(var(--least-lines, 0) * var(--rule));
  margin: 0;
  padding: 0;
  list-style: none;
  font-family: var(--font-story);
  line-height: var(--rule);
  background: linear-gradient(transparent calc(var(--rule) - 1px), var(--ruling) 0) 0 0 / 100% var(--rule);
}

li {
  margin: 0;
  padding: 0 0.6em 0 var(--indent, 0.6em);
  animation: appear 0.45s ease-out;
}

.gapped {
  background: var(--current-line);
  scroll-margin: 1.5rem;
}

.article,
.blank {
  display: inline-block;
  min-width: 1.5em;
  padding: 0 0.35em;
  border-radius: 0.4em;
  font-family: var(--font-sans);
  font-weight: 700;
  line-height: 1.4;
  text-align: center;
}

.article {
  color: var(--ink);
  background: var(--tint);
}

.gapped > .article {
  animation: land 0.4s ease-out;
}

.blank {
  min-width: 2.8em;
  color: var(--primary-text);
  background: var(--paper);
  outline: 2px dashed currentColor;
  outline-offset: -2px;
}

del {
  color: var(--wrong);
  font-family: var(--font-sans);
  font-size: 0.85em;
}

.clue {
  padding: 0.2em 0.15em;
  border-radius: 0.25em;
  background: var(--highlighter);
}

@keyframes land {
  from { transform: scale(1.7) rotate(-8deg); opacity: 0; }
}
