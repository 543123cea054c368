/* With a word on each line, it fits beside the other controls on most phones. */
.offer {
  width: min-content;
  height: 4rem;
  margin-inline-start: auto;
  border-radius: 14px;
  line-height: 1.25;
  white-space: normal;
}

.hint {
  overflow-wrap: anywhere;
}
