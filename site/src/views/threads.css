.halo, .line, .sparks {
  fill: none;
  stroke: currentColor;
  stroke-linecap: round;
}

.halo {
  stroke: #12b8ff;
}

.sparks {
  stroke: white;
  stroke-width: 4;
}

@media (prefers-reduced-motion: no-preference) {
  .sparks {
    animation: drift 3s linear infinite;
  }
}

@keyframes drift {
  from { stroke-dashoffset: 1 }
  to { stroke-dashoffset: 0 }
}

.count rect {
  fill: white;
}

.count text {
  fill: var(--background);
  font-size: 17px;
}
