@import "stet/look";

@palette { color: #c2410c; gray: cool; buttons: ink }

:root {
  --radius: 8px;
  --font-size: 14px;
  --font-sans: Inter, -apple-system, "Segoe UI", Roboto, "Liberation Sans", sans-serif;
  --desk: light-dark(#eef0f3, #0d1014);
  --panel: light-dark(#fff, #171b21);
  --line: light-dark(#dce0e6, #2b313a);
  --steel: light-dark(#39424f, #aab4c2);
  --gain: light-dark(#137a45, #5bd696);
  --loss: light-dark(#c0262d, #ff8a8a);
}

html { background: var(--desk); }
body { background: none; font-variant-numeric: tabular-nums; }

h2 { margin: 0; font-size: 1em; font-weight: 650; }
h2 small { margin-left: 6px; color: var(--muted-foreground); font-size: 0.9em; font-weight: 400; }

.top-bar {
  display: flex;
  flex-wrap: wrap;
  align-items: center;
  gap: 4px 32px;
  padding: 6px 20px;
  border-bottom: 1px solid var(--line);
  background: var(--panel);

  hgroup { display: block; min-width: 0; max-width: min(22rem, 22vw); }
  hgroup p { margin: 0; color: var(--primary-text); font-size: 11px; font-weight: 700; letter-spacing: 0.08em; text-transform: uppercase; }
  h1 { margin: 0; overflow: hidden; font-size: 18px; line-height: 1.25; text-overflow: ellipsis; white-space: nowrap; }
  [role=tablist] { align-self: stretch; margin-block: -6px -7px; border: 0; box-shadow: none; }
  .actions { display: flex; align-items: center; gap: 4px; margin-left: auto; }
}

main { padding: 12px 20px 16px; }
main > .alert { margin: 0 0 12px; }
[role=tabpanel] { margin: 0; padding: 0; }

.panel :is(tr, th, td) { --row-background: var(--panel); background-color: var(--panel); }
.panel { min-width: 0; border: 1px solid var(--line); border-radius: 10px; background: var(--panel); }

/* Each tool has one of these colors. Red is left for problems. */
[data-tint="1"] { --tint: #3d8bf2; }
[data-tint="2"] { --tint: #f28c28; }
[data-tint="3"] { --tint: #14b3a1; }
[data-tint="4"] { --tint: #a374f0; }
[data-tint="5"] { --tint: #ee6bb0; }
[data-tint="6"] { --tint: #e3bd1a; }
[data-tint="7"] { --tint: #7cb832; }
[data-tint="0"] { --tint: #b9855c; }

.swatch { display: inline-block; flex: none; width: 10px; height: 10px; border-radius: 3px; background: var(--tint); print-color-adjust: exact; }

dialog.editor {
  width: min(34rem, 100vw - 24px);

  h2 { font-size: 18px; }
  form { max-width: none; }
  .fields { display: grid; grid-template-columns: 1fr 1fr; align-items: start; gap: 12px; }
  .fields :is(input, select) { width: 100%; min-width: 0; }
  .boxes { display: flex; flex-flow: row wrap; gap: 6px 18px; }
  .seating { display: grid; grid-template-columns: 84px 1fr; align-items: center; gap: 14px; }
  .reach { grid-column: 1 / -1; color: var(--muted-foreground); }
  .predecessors { display: grid; gap: 6px; }
  .explained { display: grid; }
  footer { justify-content: end; }
  .deleting { display: flex; align-items: center; gap: 6px; margin-right: auto; color: var(--muted-foreground); }
}

@media (max-width: 1099px) {
  .top-bar { column-gap: 16px; }
  .top-bar .actions span { display: none; }
}

@media screen and (max-width: 700px) {
  main { padding-inline: 12px; }
  .top-bar { gap: 8px; padding: 8px 12px 6px; }
  .top-bar hgroup { flex: 1 0 100%; max-width: 100%; }
  .top-bar .actions { flex: 1 0 100%; justify-content: space-between; }
  .top-bar [role=tablist] { order: 1; margin-top: 0; }
}

@page { margin: 14mm; }

@media print {
  html { background: #fff; }
  main { padding: 0; }
  .top-bar, .toasts { display: none; }
}
