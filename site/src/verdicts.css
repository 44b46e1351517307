.verdict { font-weight: 500 }
.not-bought { color: var(--muted-foreground); font-weight: 400 }

.missing {
  white-space: nowrap;
  padding: .1em .55em;
  border-radius: 1em;
  background: var(--ask-wash);
  color: var(--ask);
}

.picker {
  justify-content: space-between;
  min-width: 11rem;
  max-width: 100%;
  height: auto;
  min-height: 2.5rem;
  border: 1px solid var(--border);
  background: var(--card);
  white-space: normal;
  text-align: start;
}

@media (width < 40rem) { .picker { min-width: 9rem; max-width: 12rem } }
