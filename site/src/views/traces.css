.trace {
  fill: none;
  stroke: var(--loss);
  stroke-opacity: 0.4;
  stroke-width: 7;
}

.scoring {
  stroke: var(--shot);
  stroke-opacity: 0.6;
  stroke-width: 3.5;
}
