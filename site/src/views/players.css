.disc {
  fill: #071620;
  stroke: var(--thread);
  stroke-width: 2.5;
}

text {
  fill: white;
  font-size: 22px;
  font-weight: 700;
  text-anchor: middle;
  dominant-baseline: central;
}
