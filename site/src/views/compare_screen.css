.compare { max-width: 1400px; margin: auto; padding: 12px 14px; }
header { display: flex; flex-wrap: wrap; justify-content: space-between; gap: 6px 20px; margin-bottom: 10px; }
.legend { flex-wrap: wrap; align-items: center; gap: 12px; margin: 0; padding: 0; color: var(--muted-foreground); font-size: 12px; list-style: none; }
@media (min-width: 700px) {
  .legend { display: flex; }
}

.legend li { margin: 0; }
.legend i { display: inline-block; width: 10px; height: 10px; margin-right: 5px; border-radius: 3px; }

.shares { display: flex; width: clamp(120px, 26vw, 420px); height: 14px; }
.share-cutting { background: light-dark(#c3cad4, #4a5462); }
.share-clamping { background: var(--steel); }
.share-tool_change { background: #ea6a1f; }
.share-rotation { background: #3d8bf2; }
.share-travel { background: #14b3a1; }

.gain { color: var(--gain); font-weight: 600; }
.loss { color: var(--loss); }
button { min-width: 4.5rem; }
.compare :global(td) { padding-block: 3px; }
