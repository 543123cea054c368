svg {
  flex: none;
  overflow: visible;
}

path {
  fill: none;
  stroke: currentColor;
  stroke-linecap: round;
}

.figure {
  width: 1.625rem;
  color: var(--loss);
  stroke-width: 2;
}

.scoring {
  color: var(--shot);
  stroke-width: 3;
}

.dots {
  stroke-width: 7;
}

.diagram {
  color: var(--thread);
  stroke-width: 1.1;
  filter: drop-shadow(0 0 6px #12b8ff77);
}

circle {
  fill: currentColor;
}

text {
  fill: var(--background);
  font-size: 6.5px;
}
