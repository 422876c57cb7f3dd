.plan { display: grid; gap: 12px; }
.run { display: grid; gap: 14px; padding: 12px 16px 8px; }
