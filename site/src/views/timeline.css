.timeline { --part-height: 15px; display: grid; grid-template-columns: auto minmax(0, 1fr); gap: 10px; }
.crowded { --part-height: 10px; }
.names, .lanes { display: flex; flex-direction: column; gap: 3px; }
.names span { display: flex; align-items: center; height: 11px; color: var(--muted-foreground); font-size: 11px; line-height: 1; white-space: nowrap; }
.lanes { position: relative; cursor: col-resize; touch-action: pan-y; user-select: none; }
.lane { position: relative; height: 11px; border-radius: 2px; background: color-mix(in srgb, var(--steel) 7%, transparent); }
.names .part, .lane.part { height: var(--part-height); }
.names .part { color: var(--foreground); }
.names .baseline, .lane.baseline { height: 12px; margin-top: 7px; }
.lane.baseline { opacity: 0.6; }

i { position: absolute; inset-block: 0; min-width: 1px; background: var(--tint, var(--steel)); }
.cut { min-width: 2px; border-radius: 3px; }
.flagged { z-index: 1; outline: 2px solid var(--loss); outline-offset: 1px; }

.ruler { position: relative; height: 14px; overflow: hidden; }
.ruler span { padding-left: 3px; color: var(--muted-foreground); font-size: 10px; line-height: 14px; }

/* A label with no room before the ruler's end wraps to below its mark, where the ruler hides all of it. */
.tick { position: absolute; right: 0; display: flex; flex-wrap: wrap; }
.tick::before { content: ""; height: 14px; border-left: 1px solid var(--line); }

.saving {
  position: absolute;
  inset: 0 0 39px;
  display: grid;
  place-items: center;
  overflow: hidden;
  border-left: 2px solid var(--gain);
  background: repeating-linear-gradient(135deg, color-mix(in srgb, var(--gain) 16%, var(--panel)) 0 6px, color-mix(in srgb, var(--gain) 7%, var(--panel)) 6px 12px);
  color: var(--gain);
  font-weight: 700;
  text-align: center;
}

.playhead { position: absolute; z-index: 2; inset-block: -4px 35px; width: 2px; margin-left: -1px; background: var(--foreground); pointer-events: none; }
.playhead::before { content: ""; position: absolute; top: -3px; left: -4px; border: 5px solid transparent; border-top: 6px solid var(--foreground); }

@media (prefers-reduced-motion: no-preference) {
  i, .saving { transition: left 0.6s cubic-bezier(0.5, 0, 0.2, 1), width 0.6s; }
}

@media (max-width: 700px) {
  .saving span { font-size: 11px; }
}
