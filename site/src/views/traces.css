.trace {
  fill: none;
  stroke: var(--loss);
  stroke-width: 7;
}

.scoring {
  stroke: var(--shot);
  stroke-width: 3.5;
}
