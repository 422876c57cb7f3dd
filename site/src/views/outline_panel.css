.outline { display: flex; flex-direction: column; min-height: 0; overflow: hidden; }
header { display: flex; align-items: center; justify-content: space-between; min-height: 44px; padding: 0 8px 0 14px; border-bottom: 1px solid var(--line); }
.rows { flex: 1; min-height: 0; padding: 4px; border: 0; background: none; }

.line { display: flex; flex: 1; align-items: center; gap: 6px; min-width: 0; font-size: 13px; }
.group { font-weight: 650; }
.name { overflow: hidden; text-overflow: ellipsis; white-space: nowrap; }
.tag { flex: 0 3 auto; max-width: 7rem; overflow: hidden; color: var(--muted-foreground); font-size: 11px; font-weight: 400; text-overflow: ellipsis; white-space: nowrap; }
.again { padding: 0 6px; border: 1px solid var(--line); border-radius: 9px; }
.flag { display: flex; color: var(--loss); }
.changes { display: flex; gap: 3px; margin-left: auto; }
.change { display: flex; padding: 3px; border-radius: 4px; background: var(--steel); color: var(--panel); font-size: 10px; }
.time { flex: none; min-width: 2.6em; text-align: end; }
.line:not(.group) .time { color: var(--muted-foreground); }
.nothing { max-width: 18rem; margin: auto; color: var(--muted-foreground); text-align: center; }
.rows :global([role=treeitem]:has(.playing)) { background: color-mix(in srgb, #f28c28 18%, transparent); }

/* A row leaves room for its button, so that nothing shifts when that appears. */
@media (hover: hover) {
  .rows :global([role=treeitem]:not(:hover)) .line { margin-right: 26px; }
}
