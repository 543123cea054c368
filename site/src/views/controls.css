.controls {
  display: flex;
  flex-wrap: wrap;
  align-items: center;
  gap: 0.25rem;
  min-height: 4rem;
}

.sort {
  flex: 1;
  align-self: stretch;
  height: auto;
  min-height: 4rem;
  border-radius: 14px;
  font-size: 1.0625rem;
  font-weight: 600;
}

.primary {
  box-shadow: 0 0 28px #12b8ff44;
}

.play {
  flex: none;
  width: 3rem;
  height: 3rem;
  border-radius: 50%;
}

.caption {
  flex: 1 1 7rem;
  display: grid;
  gap: 0.125rem;
  margin-inline-start: 0.75rem;
  overflow-wrap: anywhere;
}
