header {
  display: flex;
  flex-wrap: wrap;
  align-items: baseline;
  justify-content: space-between;
  margin-bottom: -0.5rem;
}

.links {
  --row-background: var(--card);
  min-height: 8rem;
  scrollbar-width: thin;
}

.passes {
  display: flex;
  align-items: center;
  justify-content: space-between;
  padding-inline-start: 0.75rem;
}

.thread-bar {
  height: 0.375rem;
  border-radius: 1rem;
  background: linear-gradient(to right, #2f8cf8, var(--thread));
}

@media (width < 720px) {
  .links {
    max-height: 20rem;
  }
}
