.help { width: min(42rem, 100vw - 24px); }
h2 { font-size: 18px; }
h3 { margin: 16px 0 0; font-size: 14px; }
p { margin: 8px 0 0; }
.charges { display: grid; grid-template-columns: auto 1fr; align-items: start; gap: 6px 16px; margin: 6px 0 0; font-size: 13px; }
dt { display: flex; align-items: center; gap: 6px; color: var(--foreground); font-weight: 600; }
dd { margin: 0; }
.keys { display: grid; grid-template-columns: repeat(auto-fit, minmax(15rem, 1fr)); gap: 0 28px; margin: 4px 0 0; font-size: 13px; }
