.list li { align-items: center; gap: .6rem }

.code {
  padding: .8rem;
  border-radius: var(--radius);
  background: var(--wash);
  font: 600 1.35rem ui-monospace, monospace;
  text-align: center;
  user-select: all;
}
