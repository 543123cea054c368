#sky {
  position: absolute;
  inset: 0;
  width: 100%;
  height: 100%;
  pointer-events: none;
  will-change: opacity;
}

.piece {
  fill: none;
  stroke: var(--thread);
  stroke-opacity: 0.75;
  stroke-width: 1.6;
  stroke-linecap: round;
}

.scoring {
  stroke: var(--shot);
}

.dots {
  stroke-width: 5;
}
