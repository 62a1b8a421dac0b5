.bill-table { --row-background: transparent; padding: 0; border: 0; border-radius: 0 }

.bill-table :global(table :is(th, td)) {
  position: static;
  height: auto;
  padding: 0.4rem 0.6rem;
  border: 0;
  box-shadow: none;
  vertical-align: baseline;
}

.bill-table :global(tr > :first-child) { width: 100%; padding-inline-start: 0.2rem }

.bill-table :global(th[scope="col"]) { background: none; border-block: 1px solid var(--foreground) }

.bill-table :global(:is(td.gold, th:nth-child(6))) {
  color: var(--gold-ink);
  background: var(--gold-wash);
}

.bill-table :global(:is(td.money, th:nth-child(7))) {
  color: var(--money-ink);
  background: var(--money-wash);
}

.bill-table .section-start > * { padding-block: 0.9rem 0.2rem }
.section-start div { display: flex; flex-wrap: wrap; align-items: center; gap: 0.25rem 0.75rem }
h2 { font: 700 1.15rem var(--font-heading); color: var(--primary-text) }

.bill-table .weights > * { border-block-start: 1px solid var(--border) }
.bill-table .total > * { border-block: 1px solid var(--border) }
:is(.total, .weights) th { font-weight: 400; color: var(--muted-foreground) }
.weights small { white-space: normal }
:is(.total, .weights) td { font-weight: 700; text-align: end; white-space: nowrap }

.bill-table .total:last-child > * {
  border-block-start-color: var(--foreground);
  border-block-end: 3px double var(--foreground);
}

.total:last-child th { font-weight: 700; color: inherit }

/* Each section says when it's empty, so the table's own notice isn't needed. */
.bill-table :global(table ~ *) { display: none }
.bill-table .nothing { white-space: normal; font-style: italic }

.title { font-weight: 600; overflow-wrap: anywhere }

/* A button's baseline is its last line's, which would pull the figures down when a title wraps. */
button.title {
  display: inline;
  width: auto;
  padding: 0;
  text-align: start;
  white-space: normal;
  vertical-align: top;
}

button.title:hover { color: var(--primary-text); text-decoration: underline }

.pencil {
  width: 0.8rem;
  height: 0.8rem;
  margin-inline-start: 0.4rem;
  color: var(--muted-foreground);
}

small { display: block; color: var(--muted-foreground); overflow-wrap: anywhere }
.weighing { display: none }

/* Workings wrap on a phone, even one that's held sideways, so each hangs from a bullet. */
@media screen and (width < 60rem) {
  .working {
    display: list-item;
    list-style: disc;
    margin-block-start: 0.3rem;
    margin-inline-start: 1rem;
  }
}

/* On a narrow screen, the four columns of weights become a line under the piece's name. */
@media screen and (width < 46rem) {
  .bill-table :global(:is(td.weight, thead th:nth-child(n + 2):nth-child(-n + 5))) { display: none }
  .bill-table :global(table :is(th, td)) { min-width: 0; padding-inline: 0.35rem }
  .weighing { display: block }
}

@media print {
  .bill-table :global(:is(tr, th, td):where(:not(.gold, .money))) { background: none }
}

@media (width >= 46rem) {
  .total :is(.gold, .money) { min-width: 6.5rem }
}
