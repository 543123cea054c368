.kick {
  color: var(--thread);
}

path {
  fill: none;
  stroke: currentColor;
  stroke-width: 6;
  stroke-linecap: round;
}

.halo {
  stroke-width: 20;
  stroke-opacity: 0.16;
}

.follow_up {
  color: white;
}

.follow_up .halo {
  display: none;
}

.follow_up .line {
  stroke-width: 3.5;
  stroke-dasharray: 0 9;
}

.strike {
  color: var(--shot);
}

.ball {
  fill: white;
  stroke: #fff5;
  stroke-width: 12;
}

text {
  fill: var(--background);
  font-size: 19px;
}

.role {
  fill: var(--thread);
}

.outcome {
  fill: var(--loss);
}

.scoring {
  fill: var(--shot);
}
