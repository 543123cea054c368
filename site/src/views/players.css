.disc {
  fill: #071620;
  stroke: var(--thread);
  stroke-width: 2.5;
}

text {
  fill: white;
  font-size: 22px;
}

.player {
  outline: none;
  cursor: pointer;
  pointer-events: auto;
}

.player:is(:hover, :focus-visible) .disc {
  stroke: white;
  stroke-width: 5;
}

[aria-pressed="true"] .disc {
  fill: var(--thread);
}

[aria-pressed="true"] text {
  fill: var(--background);
}

.reach {
  fill: transparent;
}
