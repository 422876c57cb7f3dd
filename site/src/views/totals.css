.totals { display: flex; align-items: start; justify-content: space-between; gap: 10px 14px; margin: 0; }
dt, .figure { white-space: nowrap; }
dt { display: flex; align-items: center; gap: 5px; color: var(--muted-foreground); font-size: 12px; font-weight: 600; }
dd { margin: 0; color: var(--muted-foreground); font-size: 12px; }
.figure { color: var(--foreground); font-size: 20px; font-weight: 650; line-height: 35px; }
.figure small { color: var(--muted-foreground); font-size: 12px; font-weight: 400; line-height: 1; }
.lead .figure { font-size: 32px; letter-spacing: -0.02em; }
.gain .figure { color: var(--gain); }
.gain.void .figure { color: var(--muted-foreground); text-decoration: line-through 2px; }
.caveat { color: var(--loss); font-weight: 600; }
.loss .figure { color: var(--loss); }

@media (max-width: 700px) {
  .totals { display: grid; grid-template-columns: repeat(4, auto); align-items: start; column-gap: 10px; }
  .lead { grid-column: span 2; }
  dt :global(svg) { display: none; }
  dt { font-size: 11px; }
  .figure { font-size: 17px; line-height: 1.3; }
}
