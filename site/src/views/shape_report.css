.back {
  flex: none;
  align-self: start;
  margin: -0.25rem -0.5rem;
}

header {
  display: flex;
  align-items: center;
  gap: 1.25rem;
}

.emblem {
  width: 6rem;
}

h2 {
  font-size: 1.5rem;
  letter-spacing: -0.02em;
}

.headline b {
  color: var(--shot);
  font-size: 1.25rem;
  white-space: nowrap;
}

.bar {
  display: grid;
  grid-template-columns: 8.5rem 1fr 2.5rem;
  align-items: center;
  gap: 0.5rem;
  color: var(--loss);
  font-size: 0.875rem;
}

.bar strong {
  text-align: end;
}

.own {
  color: var(--shot);
}

.track {
  display: flex;
  height: 0.625rem;
  border-radius: 1rem;
  background: var(--raised);
}

.fill {
  border-radius: inherit;
  background: currentColor;
}

h3 {
  margin-top: 0.5rem;
}

.habits {
  display: flex;
  flex-wrap: wrap;
  gap: 0.375rem;
  margin: 0;
  padding: 0;
  list-style: none;
}

.habits li {
  padding: 0.25rem 0.75rem;
  border-radius: 1rem;
  background: var(--raised);
  font-weight: 600;
}
