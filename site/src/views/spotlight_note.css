/* It stays in view as the figures scroll under it. */
.spotlight-note {
  position: sticky;
  top: -0.5rem;
  z-index: 2;
  display: flex;
  flex-wrap: wrap;
  align-items: baseline;
  justify-content: space-between;
  gap: 0 0.75rem;
  padding: 0.375rem 0.75rem;
  border-radius: 8px;
  background: var(--accent);
  font-size: 0.875rem;
}
