.log {
  grid-area: log;
  gap: 0.375rem;
  padding-block: 0.75rem 0;
}

header, li, form, .actions {
  display: flex;
  align-items: center;
}

h2, .played, form, .line-field {
  flex: 1;
  min-width: 0;
}

ol {
  margin: 0 -1rem;
  padding: 0 0.5rem 0.5rem;
  overflow-y: auto;
  scrollbar-width: thin;
}

li {
  gap: 0.625rem;
  padding: 0.1875rem 0.25rem;
  border-radius: 8px;
}

li:hover {
  background: var(--raised);
}

.number {
  min-width: 2.5ch;
  color: var(--loss);
  font-size: 0.6875rem;
  text-align: end;
}

form {
  flex-flow: row wrap;
  gap: 0.25rem;
}

.advice {
  flex-basis: 100%;
}

li:not(:hover, :focus-within) .actions {
  opacity: 0.6;
}

@media (width < 1100px) {
  ol {
    max-height: 24rem;
  }
}
