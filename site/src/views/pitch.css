#pitch {
  position: relative;
  aspect-ratio: 680 / 860;
  border-radius: 14px;
  background: radial-gradient(ellipse at 50% 42%, #0a2b31, #06151d 75%);
  box-shadow: 0 0 0 1px var(--edge);
  scroll-margin: 0.5rem;
  user-select: none;
}

svg {
  position: absolute;
  inset: 0;
  width: 100%;
  height: 100%;
  pointer-events: none;
  touch-action: none;
  will-change: opacity;
}

.glow {
  filter: blur(7px);
}

.faint {
  opacity: 0.35;
}

.stripe {
  fill: #7fffe406;
}

.markings {
  fill: none;
  stroke: #9fe8e022;
  stroke-width: 2;
}

.invitation {
  position: absolute;
  inset: 26% 18% auto;
  color: var(--muted-foreground);
  text-align: center;
}

.invitation strong {
  display: block;
  color: var(--thread);
  font-size: 1.375rem;
}
