.current {
  border-color: var(--primary);
}

.waiting {
  border-style: dashed;
  opacity: 0.55;
}

.revisit :global(.passage) {
  font-size: clamp(1.05rem, 2vw, 1.25rem);
}
