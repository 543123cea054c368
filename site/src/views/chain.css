.chain {
  display: flex;
  flex-wrap: wrap;
  align-items: center;
  gap: 3px;
  font-size: 0.75rem;
  font-weight: 600;
  line-height: 1.375rem;
}

.shirt {
  width: 1.375rem;
  border-radius: 50%;
  background: var(--edge);
  text-align: center;
}

.picked {
  background: var(--thread);
  color: var(--background);
}

.ending {
  margin-inline-start: 3px;
  color: var(--shot);
}

.loss {
  color: var(--loss);
  font-weight: 400;
}

.goal {
  padding-inline: 0.5rem;
  border-radius: 1rem;
  background: var(--shot);
  color: var(--background);
}
