h3 {
  margin-top: 0.5rem;
}

ol {
  margin: -0.25rem -0.5rem 0;
  padding: 0;
  list-style: none;
}

.instance {
  display: flex;
  align-items: center;
  gap: 0.75rem;
  width: 100%;
  padding: 0.25rem 0.5rem;
  border-radius: 8px;
}

.instance:hover, [aria-current="true"] {
  background: var(--raised);
}

[aria-current="true"] {
  box-shadow: inset 0 0 0 1px var(--thread);
}

.hint {
  margin-inline-start: auto;
  flex: none;
  max-width: 45%;
  text-align: end;
  overflow-wrap: anywhere;
}

/* Here the page itself scrolls, and thousands of instances would bury what comes after them. */
@media (width < 720px) {
  ol {
    max-height: 24rem;
    overflow-y: auto;
    scrollbar-width: thin;
  }
}
