ul {
  display: flex;
  flex-wrap: wrap;
  justify-content: space-between;
  gap: 0.25rem;
  margin: 0.9rem 0 0;
  padding: 0;
  list-style: none;
  font-size: 0.72rem;
  color: var(--muted-foreground);
}

li { margin: 0 }

@media (width < 70rem) {
  ul { display: none }
}
