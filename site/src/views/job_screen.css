.job { display: grid; grid-template-columns: minmax(0, 1fr); align-items: start; gap: 12px; max-width: 1400px; margin: auto; }
.side { display: grid; grid-template-columns: minmax(0, 1fr); gap: 12px; }

@media (min-width: 1000px) {
  .job { grid-template-columns: minmax(0, 3fr) minmax(0, 2fr); }
}
