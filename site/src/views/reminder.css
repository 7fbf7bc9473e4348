.reminder.reminder {
  border: 2px dashed var(--desk-line);
  background: none;
  box-shadow: none;
}

dl {
  display: grid;
  grid-template-columns: auto 1fr;
  align-items: center;
  gap: 0.6rem 1rem;
  margin: 0;
}

dt {
  display: flex;
  justify-content: center;
  gap: 0.2rem;
  margin: 0;
  font-size: 1.1rem;
}

dd {
  margin: 0;
  font-size: 0.95rem;
}
