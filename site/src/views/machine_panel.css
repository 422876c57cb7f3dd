.machine { display: flex; flex-direction: column; overflow: hidden; border-color: #2b313a; background: #141920; color: #eef2f7; }
.stage { position: relative; flex: 1; overflow: hidden; background: radial-gradient(ellipse at 50% 60%, #2c3644, #141920 85%); }
.idle { margin: auto; color: #9aa6b6; }

.alarm { position: absolute; top: 10px; right: 10px; display: flex; align-items: center; gap: 6px; margin: 0; padding: 4px 10px; border-radius: 6px; background: #c0262d; font-weight: 650; }

footer { display: flex; align-items: center; gap: 10px; padding: 8px 14px 8px 6px; border-top: 1px solid #2b313a; }
.transport { display: flex; align-items: center; gap: 2px; }
.transport .ghost { width: 30px; min-width: 0; padding: 0; }
.play { border: 0; border-radius: 50%; background: #c2410c; color: #fff; }
.play:hover { background: #ea580c; }

.readout { display: grid; flex: 1; min-width: 0; line-height: 1.3; }
.readout > * { overflow: hidden; text-overflow: ellipsis; white-space: nowrap; }
.readout strong { font-size: 13px; }
.readout small { color: #9aa6b6; font-size: 12px; }
time { color: #ffc48a; font: 600 17px ui-monospace, "Liberation Mono", monospace; }
