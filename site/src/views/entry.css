form, .waiting {
  grid-area: entry;
  align-self: start;
  gap: 0.625rem;
}

label {
  font: inherit;
}

.line-field {
  width: 100%;
  min-height: 2.75rem;
  background: var(--background);
  font-size: 1.125rem;
  word-spacing: 0.2em;
}

.endings {
  display: grid;
  grid-template-columns: repeat(3, 1fr);
  gap: 0.5rem;
}

.scoring {
  color: var(--shot);
}

.hint, .advice {
  min-height: 2lh;
}

.waiting {
  min-height: 0;
  overflow-wrap: anywhere;
}
