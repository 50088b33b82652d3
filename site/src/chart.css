.chart {
  display: block;
  width: 100%;
}

text {
  fill: var(--faded-ink);
  font-size: 10.5px;
}

.casing,
.strand {
  fill: none;
  stroke-width: 3.5;
  stroke-linecap: round;
  stroke-linejoin: round;
}

.casing {
  stroke: var(--ink);
  stroke-width: 5.5;
}

circle {
  fill: #fff;
  stroke: var(--ink);
  stroke-width: 2;
}

.latest {
  stroke: var(--gold);
  stroke-width: 5;
}
