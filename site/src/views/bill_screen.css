main {
  display: grid;
  grid-template-columns: minmax(0, 1fr);
  gap: 0.75rem 1.25rem;
  align-items: start;
  max-width: 80rem;
  margin-inline: auto;
  padding: 0.75rem clamp(0.5rem, 2vw, 1.5rem) 3rem;
}

@media screen and (width >= 70rem) {
  main { grid-template-columns: minmax(0, 1fr) 20rem }
  .beside { position: sticky; top: 1rem }
}
