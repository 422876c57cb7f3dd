.settings { display: grid; grid-template-columns: repeat(2, minmax(0, 1fr)); align-items: end; gap: 10px 12px; padding: 12px 14px 14px; }
.job-name { grid-column: 1 / -1; }
input { width: 100%; min-width: 0; }
