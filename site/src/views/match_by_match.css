h3 {
  margin-top: 0.5rem;
}

.trend {
  --row-background: var(--card);
  flex: none;
  scrollbar-width: thin;
}

.often {
  display: flex;
  align-items: center;
  justify-content: space-between;
}

.trend-bar {
  height: 0.375rem;
  border-radius: 1rem;
  background: linear-gradient(to right, #2f8cf8, var(--thread));
}
