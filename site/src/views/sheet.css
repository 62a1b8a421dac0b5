.sheet {
  display: grid;
  grid-template-columns: minmax(0, 1fr);
  gap: 1.1rem;
  padding: clamp(0.75rem, 2.4vw, 1.75rem);
  background: var(--paper);
  border-radius: 0.5rem;
  box-shadow: var(--paper-shadow);
}

.sheet > :global(*) { margin: 0 }

header { display: flex; justify-content: space-between; align-items: end; gap: 1rem }
h1 { font-size: clamp(1.3rem, 3vw, 1.75rem); overflow-wrap: anywhere }
.reference { text-align: end; white-space: nowrap }
.bill-number { font: 700 1.2rem var(--font-heading); color: var(--primary-text) }

footer {
  display: grid;
  grid-template-columns: repeat(auto-fit, minmax(15rem, 1fr));
  gap: 0.75rem;
  break-inside: avoid;
}

.balance { padding: 0.8rem 1rem; border: 1px solid; border-radius: 0.4rem }
.balance strong { font-size: 1.5rem }
.gold { color: var(--gold-ink); background: var(--gold-wash); border-color: var(--gold) }
.money { color: var(--money-ink); background: var(--money-wash); border-color: var(--money) }
.words { font-size: 0.8rem }
.words::first-letter { text-transform: uppercase }
.small-print { font-size: 0.8rem; color: var(--muted-foreground) }
