.scene { position: absolute; inset: 0; width: 100%; height: 100%; }
.seated { flex: none; width: 84px; print-color-adjust: exact; }

polygon {
  fill: color-mix(in srgb, var(--paint) var(--light), #10151c);
  stroke: color-mix(in srgb, var(--paint) 45%, #10151c);
  stroke-linejoin: round;
  stroke-width: 0.02;
}

.material-machine { --paint: #46515f; }
.material-fixture { --paint: #7a8798; }
.material-glass { --paint: #a9b8cc; fill-opacity: 0.22; stroke: #8d9bae; }
.material-grip { --paint: #d9b45b; }
.material-part { --paint: color-mix(in srgb, var(--tint, #e6ebf1) 78%, #e6ebf1); }

text { fill: #8894a5; font-weight: 600; text-anchor: middle; }
text.current { fill: #fff; }

.housing { fill: #566272; stroke: #6d7b8d; stroke-width: 0.04; }
.holder { fill: #c3ccd8; }
.cutter { fill: var(--tint); stroke: #10151c; stroke-width: 0.03; }
.flutes { stroke: #10151c; stroke-opacity: 0.5; stroke-width: 0.04; }
.swarf { fill: #ffe9a8; }
