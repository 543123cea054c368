@import "stet/look";

@palette { color: #2cc9dd; gray: cool }

/* The page is a night match whatever the device prefers, since a glow needs the dark. Only paper is light. */
:root {
  color-scheme: dark;
  --radius: 10px;
  --background: light-dark(white, #050b12);
  --card: light-dark(white, #0b1520);
  --popover: light-dark(white, #122130);
  --secondary: light-dark(white, #182a3b);
  --muted: light-dark(white, #182a3b);
  --accent: light-dark(white, #1c3246);
  --border: #1c3042;
  --raised: #122130;
  --edge: #1c3042;
  --thread: #5fe3f0;
  --shot: #ffc857;
  --loss: #8199b3;
}

h1, h2, h3, p {
  margin: 0;
}

h2 {
  font-size: 1rem;
}

h3 {
  color: var(--loss);
  font-size: 0.6875rem;
  letter-spacing: 0.1em;
  text-transform: uppercase;
}

.panel {
  display: flex;
  flex-direction: column;
  gap: 0.75rem;
  min-width: 0;
  min-height: 0;
  padding: 1rem;
  border: 1px solid var(--edge);
  border-radius: 14px;
  background: var(--card);
}

.hint {
  color: var(--muted-foreground);
  font-size: 0.8125rem;
}

.mistake {
  color: #ff9d94;
  overflow-wrap: anywhere;
}

/* What the player in the spotlight had no part in. */
.left-out {
  opacity: 0.14;
}

svg text {
  font-weight: 700;
  text-anchor: middle;
  dominant-baseline: central;
}
