header {
  display: flex;
  flex-wrap: wrap;
  align-items: center;
  justify-content: space-between;
  gap: 0.5rem;
}

b {
  color: var(--shot);
}

ul {
  margin: -0.375rem -0.5rem 0;
  padding: 0;
}

.shape {
  position: relative;
  display: grid;
  grid-template: auto 1fr / 3.5rem minmax(0, 1fr);
  gap: 0.25rem 1rem;
  padding: 0.5rem 0.625rem;
  border-radius: var(--radius);
}

.shape:hover, .shape:focus-within {
  background: var(--raised);
}

.shape button {
  position: static;
  font-weight: 700;
  text-align: start;
  white-space: normal;
}

/* This makes the whole row a part of its button. */
.shape button::after {
  content: "";
  position: absolute;
  inset: 0;
  z-index: 1;
  cursor: pointer;
}

.emblem {
  grid-row: span 2;
}

.title {
  display: flex;
  flex-wrap: wrap;
  align-items: baseline;
  gap: 0 0.4rem;
}

.rate {
  margin-inline-start: auto;
  white-space: nowrap;
}

.rate b {
  font-size: 1rem;
}

.figures {
  display: flex;
  flex-wrap: wrap;
  align-items: center;
  gap: 0.125rem 0.25rem;
}

.awaited {
  opacity: 0.08;
}
