.stage {
  display: block;
  width: 100%;
  height: 100%;
  background: #3f9c92;
  user-select: none;
}

.stage :global(.boat-name) {
  fill: #ffeecb;
  font: 700 10px var(--font-heading);
  letter-spacing: 0.04em;
  text-anchor: middle;
  text-rendering: geometricPrecision;
}

.halo {
  fill: #fff6c833;
  stroke: #ffe066;
  stroke-width: 2.5;
}

.dawn-light {
  fill: #e8746a;
  pointer-events: none;
}
