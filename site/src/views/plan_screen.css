.plan {
  display: grid;
  grid-template: "top" "run" "machine" 340px "advice" "outline" 70vh / minmax(0, 1fr);
  gap: 12px;
}

.top { grid-area: top; }
.run { display: grid; grid-area: run; gap: 14px; padding: 12px 16px 8px; }
.plan > :global(.outline) { grid-area: outline; }
.plan > :global(.machine) { grid-area: machine; }
.plan > :global(.advice) { grid-area: advice; }

@media (min-width: 760px) {
  .plan { grid-template: "top top" "run run" "machine advice" minmax(340px, auto) "outline outline" 70vh / minmax(0, 3fr) minmax(300px, 2fr); }
}

/* On a wide screen it all fits in the window, and the outline and the advice scroll. */
@media (min-width: 1100px) {
  .plan {
    grid-template:
      "top top top" auto
      "outline run run" auto
      "outline machine advice" minmax(320px, 1fr)
      / minmax(380px, 4fr) minmax(0, 6fr) minmax(300px, 3.4fr);
    min-height: calc(100dvh - 82px);
  }

  .plan > :global(:is(.outline, .advice)) { contain: size; }
  .plan > :global(.advice) { overflow: auto; }
}
