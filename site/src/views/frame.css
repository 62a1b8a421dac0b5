/* The bar is a ledger's red cloth cover, with its quilting and a gilt edge. */
header {
  display: flex;
  flex-wrap: wrap;
  align-items: center;
  gap: 0.5rem 1.25rem;
  padding: 0.6rem max(clamp(0.5rem, 2vw, 1.5rem), (100% - 77rem) / 2);
  color: #fdf3dc;
  background:
    repeating-linear-gradient(45deg, #ffffff0a 0 1px, transparent 1px 14px),
    repeating-linear-gradient(135deg, #ffffff0a 0 1px, transparent 1px 14px),
    var(--cloth);
  border-bottom: 3px solid var(--gold);
}

.wordmark {
  display: flex;
  align-items: center;
  gap: 0.3rem;
  margin-inline-end: auto;
  font: 700 1.25rem var(--font-heading);
  color: inherit;
  text-decoration: none;
}

.wordmark img { width: 2rem; height: 2rem }
nav { display: flex; gap: 0.5rem }
.on-cloth { color: inherit; background: #ffffff1f }
.on-cloth:hover { background: #ffffff33 }
:is(.on-cloth, .wordmark):focus-visible { outline-color: var(--gold) }

/* A save can fail while the clerk is at the foot of a long bill. */
.warnings { position: sticky; top: 0.5rem; z-index: 5 }
.alert { margin: 1rem }

/* On a phone, the two buttons are just icons beside the name, and the price has the second row. */
@media (width < 56rem) {
  header { column-gap: 0.5rem }
  header > :global(label) { order: 1; width: 100% }
}

@media (width < 32rem) {
  .on-cloth > :global(span) {
    position: absolute;
    width: 1px;
    overflow: hidden;
    clip-path: inset(50%);
  }
}
