.stones {
  display: grid;
  gap: 0.75rem;
  padding: 0.75rem;
  border: 1px dashed var(--input);
  border-radius: 0.4rem;
}

.stone {
  display: grid;
  grid-template-columns: minmax(0, 1fr) auto;
  gap: 0.25rem;
  align-items: start;
}

.stone > button { margin-top: 1.5rem }
