h3 {
  margin-top: 0.5rem;
}

.trend {
  --row-background: var(--card);
  flex: none;
  scrollbar-width: thin;
}

.often {
  display: flex;
  align-items: center;
  justify-content: space-between;
  padding-inline-start: 0.75rem;
}

.trend-bar {
  height: 0.375rem;
  border-radius: 1rem;
  background: linear-gradient(to right, #2f8cf8, var(--thread));
}

/* On a narrow screen the names wrap, so that no number has to be scrolled to. */
.trend :global(table) {
  width: 100%;
  table-layout: fixed;
}

.trend :global(:is(th, td)) {
  padding-inline: 0;
  overflow-wrap: anywhere;
}
