label { display: flex; align-items: center; color: inherit; white-space: nowrap }
.input { background: var(--gold-wash); border-color: var(--gold) }
.input input { flex: none; width: 6rem; font-weight: 700; color: var(--gold-ink) }
.input input::placeholder { font-weight: 400 }
.input select { flex: none; width: auto; padding-inline: 0 1.9rem; color: var(--gold-ink) }

/* On a phone, the label takes two lines to leave room for the fineness. */
@media (width < 26rem) {
  label { white-space: normal; line-height: 1.15 }
  .input { flex: 1 1 100%; flex-wrap: nowrap; min-width: 0; white-space: nowrap }
  .input input { flex: 1; min-width: 0 }
}
