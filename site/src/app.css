main {
  position: relative;
  display: grid;
  grid-template: "masthead" "entry" "stage" "findings" "log" / minmax(0, 1fr);
  gap: 0.875rem;
  max-width: 110rem;
  margin-inline: auto;
  padding: 0.875rem;
}

.stage {
  grid-area: stage;
  display: flex;
  flex-direction: column;
  gap: 0.75rem;
}

.findings {
  grid-area: findings;
  overflow-y: auto;
  scrollbar-width: thin;
}

@media (width >= 720px) {
  main {
    grid-template:
      "masthead masthead"
      "stage findings"
      "entry findings"
      "log log" / minmax(0, 1fr) minmax(0, 1fr);
  }

  /* Beside the pitch, the findings scroll instead of making the page taller. */
  .findings {
    contain: size;
  }
}

/* On a wide screen everything is in view, and the pitch is as large as the height allows. */
@media (width >= 1100px) {
  main {
    --page-height: max(100dvh, 36rem);
    --pitch-width: min((var(--page-height) - 9.875rem) * 680 / 860, 100vw - 43rem);

    grid-template:
      "masthead masthead masthead" auto
      "entry stage findings" auto
      "log stage findings" minmax(0, 1fr) / minmax(17rem, 2fr) var(--pitch-width) minmax(22rem, 3fr);
    height: var(--page-height);
  }
}
