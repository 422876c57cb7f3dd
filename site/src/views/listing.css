.listing { padding: 10px 10px 10px 14px; }
header { display: grid; grid-template-columns: 1fr auto; align-items: center; gap: 0 12px; margin-bottom: 8px; }
header button { grid-area: 1 / 2 / 3; align-self: start; }
header p { margin: 0; color: var(--muted-foreground); font-size: 12px; }

.entry { display: flex; flex: 1; align-items: center; gap: 10px; min-width: 0; padding-block: 4px; }
.listing > .entry { border-top: 1px solid var(--line); }
.words { display: grid; flex: 1; min-width: 0; line-height: 1.35; overflow-wrap: anywhere; }
strong { font-weight: 600; }
small { color: var(--muted-foreground); font-size: 12px; }

.listing :global(ul) { gap: 4px; }
.listing :global(li) { padding: 0 4px; }
.entry > :global(svg) { width: 48px; }
