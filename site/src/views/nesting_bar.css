.nesting-bar { display: flex; flex-wrap: wrap; align-items: end; gap: 12px 28px; }

/* The swap buttons lie over the gaps between four equal columns. */
.levels { --gap: 40px; position: relative; width: min(680px, 100vw - 40px); margin-top: 6px; }
.levels :global(ul) { display: grid; grid-template-columns: repeat(4, minmax(0, 1fr)); gap: var(--gap); }
.levels :global(li) { gap: 0; min-height: 40px; padding: 0 6px 0 2px; border-color: var(--steel); background: var(--panel); }
.level { display: flex; align-items: center; gap: 6px; font-weight: 650; white-space: nowrap; }

.swap {
  position: absolute;
  top: 50%;
  left: calc(var(--place) * (100% + var(--gap)) / 4 - var(--gap) / 2);
  width: 28px;
  min-width: 0;
  height: 28px;
  min-height: 0;
  padding: 0;
  border: 0;
  border-radius: 50%;
  background: #c2410c;
  color: #fff;
  translate: -50% -50%;
}

.swap:hover { background: #9a3412; }

.keep-order { display: flex; flex: 1 1 13rem; align-items: center; gap: 10px; min-height: 40px; font-weight: 600; line-height: 1.25; }
.keep-order small { display: block; color: var(--muted-foreground); font-size: 12px; font-weight: 400; }

.stepper { display: flex; align-items: center; gap: 4px; min-height: 40px; margin-left: auto; }
.stepper button { border: 1px solid var(--line); background: var(--panel); }
.stepper output { min-width: 4.5em; font-weight: 650; text-align: center; }

/* On a phone the levels are tiles, with each one's handle above its name. */
@media (max-width: 700px) {
  .levels { --gap: 12px; width: calc(100vw - 24px); }
  .levels :global(li) { flex-direction: column; padding: 2px 0 6px; }
  .level { font-size: 13px; }
  .level :global(svg) { display: none; }
  .swap { top: 20px; width: 32px; height: 32px; }
  .keep-order { flex: 1 1 10rem; }
  .nesting-bar { align-items: center; column-gap: 8px; }
}
