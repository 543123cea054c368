header {
  grid-area: masthead;
  display: flex;
  flex-wrap: wrap;
  align-items: center;
  gap: 0.75rem;
}

h1 {
  margin-inline-end: 0.75rem;
  font-size: 1.25rem;
  font-weight: 400;
  letter-spacing: -0.02em;
}

h1 span {
  color: var(--thread);
  font-weight: 700;
  text-shadow: 0 0 18px #12b8ff88;
}

dl {
  display: flex;
  gap: 1.5rem;
  margin: 0 0.5rem 0 auto;
}

.total {
  display: flex;
  flex-direction: column-reverse;
  line-height: 1.2;
  text-align: center;
}

dt {
  color: var(--muted-foreground);
  font-size: 0.75rem;
}

dd {
  margin: 0;
  font-size: 1.25rem;
  font-weight: 700;
  font-variant-numeric: tabular-nums;
}

.mistake {
  flex-basis: 100%;
}

@media (width < 720px) {
  dl {
    flex-basis: 100%;
    justify-content: space-around;
    margin: 0;
  }
}
