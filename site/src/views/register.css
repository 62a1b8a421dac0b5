.position {
  display: grid;
  grid-template-columns: repeat(auto-fit, minmax(10rem, 1fr));
  gap: 0.75rem;
  margin-bottom: 1rem;
}

.position > div, .paper {
  padding: 1rem;
  background: var(--paper);
  border-radius: 0.5rem;
  box-shadow: var(--paper-shadow);
}

.position > div { display: block; border-top: 4px solid }
.position > .gold { color: var(--gold-ink); border-color: var(--gold) }
.position > .money { color: var(--money-ink); border-color: var(--money) }
dd { font-size: clamp(1.1rem, 2.2vw, 1.6rem); font-weight: 700; overflow-wrap: anywhere }
.left-out { margin-block: -0.25rem 1rem }
.paper { background: var(--background) }
