.batch { display: grid; grid-template-columns: minmax(0, 1fr); gap: 12px; max-width: 1400px; margin: auto; }
.panel { padding: 12px 14px; }
p { margin: 0; }

.size { display: flex; flex-wrap: wrap; align-items: end; gap: 10px 20px; }
.size input { width: 9rem; }
.size p, .suggestion p { display: grid; flex: 1 1 14rem; line-height: 1.35; }
.size span, .suggestion span, dt { color: var(--muted-foreground); font-size: 12px; }

.warnings { border-color: var(--loss); background: color-mix(in srgb, var(--loss) 9%, var(--panel)); overflow-wrap: anywhere; }
.warnings h2 { color: var(--loss); }
.warnings ul { margin: 4px 0; }

.ways { display: grid; grid-template-columns: repeat(2, minmax(0, 1fr)); gap: 12px; }
.way { position: relative; display: grid; align-content: space-between; gap: 10px; }
.way:is(:hover, .chosen) { border-color: var(--steel); }
.way.chosen { box-shadow: inset 0 0 0 1px var(--steel); }
.way label { align-items: start; cursor: pointer; }
.way label::after { content: ""; position: absolute; inset: 0; }
.way label span { display: grid; line-height: 1.35; }
.way input { position: relative; z-index: 1; }

dl { display: flex; flex-wrap: wrap; justify-content: space-between; gap: 6px 16px; margin: 0; }
dt { font-weight: 600; }
dd { margin: 0; font-size: 20px; font-weight: 650; line-height: 35px; }
.lead dd { font-size: 32px; letter-spacing: -0.02em; }

.suggestion { display: flex; flex-wrap: wrap; align-items: center; gap: 6px 16px; outline: 0; }
.time { font-size: 16px; }
.gain { color: var(--gain); }

.lists { display: grid; grid-template-columns: minmax(0, 1fr); align-items: start; gap: 12px; }
.lists section { display: grid; grid-template-columns: minmax(0, 1fr); gap: 6px; }
.lists :global(td) { height: auto; padding-block: 5px; }

@media (min-width: 1000px) {
  .lists { grid-template-columns: repeat(2, minmax(0, 1fr)); grid-template-rows: auto 1fr; }
  .cycles-panel { grid-row: span 2; }
}

@media (max-width: 1279px) {
  .lead { width: 100%; }
}

@media (max-width: 700px) {
  dl { flex-direction: column; }
  dd { font-size: 17px; line-height: 1.3; }
  .lead dd { font-size: 22px; }
  .lists :global(:is(td, th)) { padding-inline: 6px; font-size: 12px; }
  .lists :global(.wrap) { min-width: 0; }
}
