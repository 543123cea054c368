.signature {
  display: flex;
  align-items: center;
  gap: 1.25rem;
  margin: -1rem -1rem 0.25rem;
  padding: 1.25rem;
  border-bottom: 1px solid var(--edge);
  background: radial-gradient(circle at 4rem 50%, #0e3644, transparent 16rem);
}

.emblem {
  width: 6rem;
}

h2 {
  font-size: 1.5rem;
}

small {
  display: block;
  color: var(--thread);
  font-size: 0.6875rem;
  letter-spacing: 0.1em;
  text-transform: uppercase;
}

p {
  margin-block: 0.125rem 0.625rem;
}

strong {
  color: var(--foreground);
}

b {
  color: var(--shot);
}

.no-signature {
  margin-inline: -1rem;
  padding: 0 1rem 0.375rem;
  border-bottom: 1px solid var(--edge);
}

.no-signature h2 {
  font-size: 1rem;
}
