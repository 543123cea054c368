ol {
  margin: 0 -1rem;
  padding: 0 0.5rem 0.5rem;
  overflow-y: auto;
  scrollbar-width: thin;
}

.match {
  display: grid;
  grid-template-columns: minmax(0, 1fr) auto;
  align-items: center;
  padding: 0.125rem 0.25rem 0.375rem 0.5rem;
  border-radius: 8px;
}

.match:hover {
  background: var(--raised);
}

label {
  font-weight: 600;
  overflow-wrap: anywhere;
}

.match p {
  grid-column: span 2;
  font-size: 0.75rem;
}

.match p span {
  white-space: nowrap;
}

.no-matches {
  padding-bottom: 0.75rem;
}

@media (width < 1100px) {
  ol {
    max-height: 24rem;
  }
}
