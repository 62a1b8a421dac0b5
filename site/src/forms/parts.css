/* It hangs from the top, so that its fields stay put when a row or a message is added. */
.form-dialog {
  width: min(44rem, 100vw - 1rem);
  max-width: none;
  max-height: 92dvh;
  margin-top: 6dvh;
  border-top: 4px solid var(--gold);
}

form { display: grid; grid-template-columns: minmax(0, 1fr); gap: 1rem; max-width: none }
form > :global(*) { margin: 0 }
h2 { font: 700 1.4rem var(--font-heading) }

form :global(.fields) {
  display: grid;
  grid-template-columns: repeat(auto-fit, minmax(var(--field-width, 9rem), 1fr));
  gap: 0.75rem;
  align-items: start;
}

form :global(.wide-fields) { --field-width: 16rem }

.input { flex-wrap: nowrap; white-space: nowrap }
.input input { width: 100%; min-width: 0 }
.input :global(select) { flex: none; width: auto; padding-inline-end: 1.9rem; text-align: end }
small { display: block; margin-top: 0.25rem }

.buttons { display: flex; flex-wrap: wrap; gap: 0.5rem }
.cancel { margin-inline-start: auto }

.preview {
  display: grid;
  grid-template-columns: repeat(auto-fit, minmax(15rem, 1fr));
  gap: 0.75rem;
}

.preview dl { align-content: space-between; padding: 0.75rem 1rem; border-radius: 0.4rem }
.gold { color: var(--gold-ink); background: var(--gold-wash) }
.money { color: var(--money-ink); background: var(--money-wash) }
