label { display: flex; align-items: center; gap: 0.6.5rem; color: inherit; white-space: nowrap }
.input { background: var(--gold-wash); border-color: var(--gold) }
.input input { flex: none; width: 6rem; font-weight: 700; color: var(--gold-ink) }
.input input::placeholder { font-weight: 400 }
