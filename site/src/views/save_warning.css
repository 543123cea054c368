p {
  position: sticky;
  top: 0;
  z-index: 1;
  padding: 0.5rem 0.875rem;
  background: light-dark(white, #3a1416);
  font-size: 0.875rem;
  text-align: center;
}
