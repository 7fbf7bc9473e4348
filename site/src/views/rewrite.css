.because.because {
  margin-block: -0.4rem 0.3rem;
  padding: 0 1rem;
  font-size: 0.95rem;
}

.retold {
  border-color: var(--primary);
}

/* The new opening is written out first, and only then does the article change. */
.retold :global(li:not(.gapped)) {
  animation: write 1s 0.3s steps(30) backwards;
}

.retold :global(.gapped .article) {
  animation-delay: 1.3s;
  animation-fill-mode: backwards;
}

@keyframes write {
  from { clip-path: inset(0 100% 0 0); }
  to { clip-path: inset(0); }
}
