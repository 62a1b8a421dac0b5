aside {
  display: grid;
  grid-template-columns: repeat(auto-fit, minmax(17rem, 1fr));
  gap: 1rem;
}

section {
  overflow: hidden;
  background: var(--paper);
  border-radius: 0.5rem;
  box-shadow: var(--paper-shadow);
}

header { padding: 1rem 1.1rem 0.8rem }
h2 { color: inherit }
output { font-size: 2rem; font-weight: 700; letter-spacing: -0.02em; overflow-wrap: anywhere }
.details { display: grid; gap: 0.8rem; padding: 1rem 1.1rem }
.estimate { font-size: 0.8rem; color: var(--muted-foreground) }
.estimate b { color: var(--foreground) }

.ingot {
  color: #3d2900;
  background: linear-gradient(115deg, #e3b43d, #f9e39a 38%, #ecc356 62%, #d3a028);
}

.banknote {
  color: #f0fbf5;
  background:
    repeating-radial-gradient(circle at 105% 50%, #ffffff14 0 1px, transparent 2px 8px),
    linear-gradient(115deg, #124b39, #1f7057);
}

.strip { position: sticky; bottom: 0; display: grid; grid-template-columns: 1fr 1fr }
.strip p { display: grid; padding: 0.35rem 0.75rem; line-height: 1.25 }
.strip small { color: inherit }
.strip b { font-size: 1.15rem }

@media (width >= 70rem) {
  .strip { display: none }
}
