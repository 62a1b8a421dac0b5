.sheet {
  display: grid;
  grid-template-columns: minmax(0, 1fr);
  gap: 1.1rem;
  padding: clamp(0.75rem, 2.4vw, 1.75rem);
  background: var(--paper);
  border-radius: 0.5rem;
  box-shadow: var(--paper-shadow);
}

.sheet > :global(*) { margin: 0 }

header { display: flex; justify-content: space-between; align-items: end; gap: 1rem }
h1 { font-size: clamp(1.3rem, 3vw, 1.75rem); overflow-wrap: anywhere }
.reference { text-align: end; white-space: nowrap }
.bill-number { font: 700 1.2rem var(--font-heading); color: var(--primary-text) }

footer {
  display: grid;
  grid-template-columns: repeat(auto-fit, minmax(15rem, 1fr));
  gap: 0.75rem;
  break-inside: avoid;
}

.balance { padding: 0.8rem 1rem; border: 1px solid; border-radius: 0.4rem }
.balance strong { font-size: 1.5rem }
.gold { color: var(--gold-ink); background: var(--gold-wash); border-color: var(--gold) }
.money { color: var(--money-ink); background: var(--money-wash); border-color: var(--money) }
.words { font-size: 0.8rem }
.small-print { font-size: 0.8rem; color: var(--muted-foreground) }
.small-print + .small-print { margin-top: -0.9rem }

.letterhead {
  padding-bottom: 0.8rem;
  text-align: center;
  overflow-wrap: anywhere;
  border-bottom: 3px double var(--gold);
}

.shop { font: 700 1.9rem var(--font-heading); color: var(--primary-text) }
.signatures { display: none }

@media print {
  .sheet { display: block; padding: 0; background: none; box-shadow: none }
  .sheet > :global(* + *) { margin-top: 0.8rem }
  .small-print + .small-print { margin-top: 0 }

  .sheet > .signatures {
    display: flex;
    justify-content: space-between;
    padding-top: 2.25rem;
    break-inside: avoid;
  }

  .signatures p { width: 12rem; border-top: 1px solid; text-align: center; font-size: 0.8rem }
}
