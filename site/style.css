@import "stet/look";

/* The red is that of a bahi-khata's cloth cover. Gold is always yellow, and money always green. */
@palette { color: #8a1f30; gray: warm }

:root {
  --font-heading: "Iowan Old Style", "Palatino Linotype", Palatino, Georgia, serif;
  --cloth: #5c1420;
  --desk: light-dark(#f4eee3, #171312);
  --paper: light-dark(#fffefb, #221d1b);
  --paper-shadow: 0 1px 2px #3b1d0a22, 0 10px 30px #3b1d0a12;
  --gold: #e2b33c;
  --gold-ink: light-dark(#6f4e00, #f2d27e);
  --gold-wash: light-dark(#fdf4d9, #342b17);
  --money: #2f8a6c;
  --money-ink: light-dark(#14563f, #9fdcc3);
  --money-wash: light-dark(#e9f5ee, #1b2e27);
}

html, body {
  background: var(--desk);
  font-variant-numeric: lining-nums tabular-nums;
}

h1, h2, h3, p, dl, dd { margin: 0 }

.caption {
  font: 600 0.72rem/1.4 var(--font-sans);
  letter-spacing: 0.08em;
  text-transform: uppercase;
}

/* A list of names, each with its figure at the end of the line. */
.figures { display: grid; grid-template-columns: 1fr; gap: 0.35rem; font-size: 0.875rem }
.figures > div { display: flex; align-items: baseline; justify-content: space-between; gap: 1rem }
.figures dt { color: var(--muted-foreground) }
.figures dd { white-space: nowrap }
.figures > .sum { padding-top: 0.35rem; border-top: 1px solid var(--border); font-weight: 700 }
.figures > .sum dt { color: inherit; font-weight: inherit }

@page { margin: 12mm }

@media print {
  :root { font-size: 13px; print-color-adjust: exact }
  html, body { background: none }
  .screen-only { display: none !important }
}
