.sheet { max-width: 860px; margin: auto; padding: clamp(14px, 4vw, 36px); border-radius: 4px; color: #14181f; font-size: 12.5px; }
h3 { margin: 20px 0 4px; padding-bottom: 3px; border-bottom: 2px solid; font-size: 12px; letter-spacing: 0.08em; text-transform: uppercase; break-after: avoid; }
p { margin: 0; }

.title-block { display: grid; grid-template-columns: repeat(6, minmax(0, 1fr)); gap: 0; margin: 0; border: solid; border-width: 2px 1px 1px 2px; }
.title-block div { padding: 5px 9px; border: solid; border-width: 0 1px 1px 0; }
.title, .nesting { grid-column: span 3; }
dt { color: #555e6b; font-size: 10px; letter-spacing: 0.06em; text-transform: uppercase; }
dd { min-height: 1.5em; margin: 0; font-size: 15px; font-weight: 650; overflow-wrap: anywhere; }
.title dd { font-size: 20px; line-height: 1.2; }
.title-block.batch-block { grid-template-columns: repeat(3, minmax(0, 1fr)); border-top: 0; }
.scope { margin-top: 4px; color: #555e6b; break-after: avoid; }

.warnings { margin-top: 14px; padding: 8px 12px; border: 2px solid var(--loss); }
.warnings strong, .flag { color: var(--loss); }
.warnings strong { font-size: 15px; text-transform: uppercase; }
.warnings :is(ul, ol) { margin: 2px 0 0; }
.warnings b { margin-top: 6px; }

.equipment { display: grid; grid-template-columns: repeat(auto-fit, minmax(260px, 1fr)); gap: 0 28px; }
.clamping { display: flex; align-items: center; gap: 10px; margin-top: 6px; break-inside: avoid; }

.sheet :global(table) { font-size: 12px; }
.sheet :global(:is(td, th)) { height: auto; padding: 3px 7px; vertical-align: bottom; }
.sheet :global(.wrap) { width: 30%; min-width: 9rem; }
/* These columns follow a number that's set to the right, and would be read as one with it. */
.sheet :global(:is(.cycles tr > :nth-child(4), .replacements tr > :nth-child(2))) { padding-left: 40px; }
b { display: block; font-weight: 650; }
.tick-box { display: inline-block; width: 11px; height: 11px; border: 1px solid; vertical-align: -1px; }

@media screen and (max-width: 600px) {
  .title-block { grid-template-columns: repeat(3, minmax(0, 1fr)); }
}

@media print {
  .sheet { max-width: none; padding: 0; border: 0; }
}
