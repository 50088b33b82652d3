.stage {
  grid-area: stage;
  position: relative;
  container-type: size;
  overflow: hidden;
  background: #3f9c92;
  user-select: none;
}

/* The picture is cropped to fill the stage, but never so far that a meeting is cut off. */
svg {
  position: absolute;
  inset: 0;
  width: min(100%, 280cqh);
  height: min(100%, 125cqw);
  margin: auto;
}

.stage :global(text) {
  text-anchor: middle;
  text-rendering: geometricPrecision;
}

.stage :global(.boat-name) {
  fill: #ffeecb;
  font: 700 11px var(--font-heading);
  letter-spacing: 0.04em;
}

.gliding .camera,
.gliding .halo {
  transition: transform 0.3s ease-out;
}

.halo {
  fill: #fff6c840;
  stroke: #ffd83d;
  stroke-width: 3;
}

.in-hand {
  fill: #fff3b8;
}

.in-reach {
  cursor: pointer;
}

.target {
  fill: #fff9eadd;
  stroke: var(--canal);
  stroke-width: 1.5;
  stroke-dasharray: 4 3;
}

.in-reach:hover .target {
  fill: #fff;
  stroke-dasharray: none;
}

.speech {
  fill: var(--paper);
  pointer-events: none;
}

.speech text {
  fill: var(--ink);
  font: italic 14px var(--font-heading);
}

.speech .speaker {
  fill: var(--chili);
  font: 700 13px var(--font-heading);
}

.dawn-light {
  fill: #ff9a4a;
  pointer-events: none;
}

.clock {
  position: absolute;
  inset: 14px auto auto 14px;
  margin: 0;
  padding: 2px 14px;
  border-radius: 99px;
  background: var(--paper);
  box-shadow: 0 2px 8px #0003;
  font: 700 1.5rem var(--font-heading);
  font-variant-numeric: lining-nums tabular-nums;
}

/* A picture that's cropped hard loses more sky than water, to keep the nearest lane in it. */
@container (aspect-ratio > 2.5) {
  .camera {
    translate: 0 -30px;
  }
}

/* In a low window the camera moves in, so that what's said is still large enough to read. */
@media (width >= 667px) and (height < 520px) {
  .camera {
    scale: 1.2;
    translate: 0 -82px;
  }

  .clock {
    inset: 6px auto auto 6px;
    padding: 0 10px;
    font-size: 1.1rem;
  }
}
