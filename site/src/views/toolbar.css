.bill-tools, .standing, .actions {
  display: flex;
  flex-wrap: wrap;
  align-items: center;
  gap: 0.25rem 0.75rem;
}

.bill-tools { grid-column: 1 / -1 }
.standing { color: var(--muted-foreground) }
.standing a { display: inline-flex; align-items: center; gap: 0.3rem }
.actions { gap: 0.25rem; margin-inline-start: auto }
