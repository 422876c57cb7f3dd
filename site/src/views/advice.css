.advice { display: flex; flex-direction: column; gap: 8px; padding: 12px 14px; outline: 0; }
.advice > button { align-self: start; }
p { margin: 0; }
ul, ol { display: grid; gap: 6px; margin: 0; padding: 0; list-style: none; }
h2:not(:first-child) { margin-top: 4px; }

.all-clear { display: flex; gap: 8px; color: var(--gain); font-size: 13px; font-weight: 550; }
.all-clear :global(svg) { flex: none; font-size: 18px; }
.trouble { color: var(--loss); }
.note { color: var(--muted-foreground); font-size: 13px; }

.problems li, .circle li {
  display: grid;
  justify-items: start;
  gap: 4px;
  padding: 8px 10px;
  border-radius: 8px;
  background: color-mix(in srgb, var(--loss) 9%, transparent);
  font-size: 13px;
  line-height: 1.35;
  overflow-wrap: anywhere;
}

.problems strong { display: flex; align-items: center; gap: 6px; color: var(--loss); }

.suggestions button {
  display: grid;
  grid-template-columns: 1fr auto;
  gap: 0 8px;
  width: 100%;
  padding: 7px 10px;
  border: 1px solid var(--line);
  border-radius: 8px;
  text-align: start;
}

.suggestions button:hover { border-color: var(--gain); background: color-mix(in srgb, var(--gain) 7%, transparent); }
.name { font-size: 13px; font-weight: 600; }
.facts { color: var(--muted-foreground); font-size: 12px; }
.difference { grid-area: 1 / 2 / 3; align-self: center; font-size: 16px; font-weight: 700; }
.gain { color: var(--gain); }

.usual-ways { display: grid; grid-template-columns: 1fr 1fr; gap: 6px; margin-top: auto; padding-top: 4px; }
.usual-ways button { display: grid; justify-content: stretch; gap: 0; padding: 6px 10px; border-radius: 8px; background: var(--desk); text-align: start; }
.usual-ways button:is(:hover, [aria-pressed=true]) { box-shadow: inset 0 0 0 1.5px var(--steel); }
.usual-ways strong { font-size: 16px; }

.remedies { display: flex; flex-wrap: wrap; align-items: center; gap: 6px; margin-top: 2px; }
.remedies button, .circle button { height: auto; border: 1px solid var(--line); background: var(--panel); white-space: normal; }
