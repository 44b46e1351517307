.figures { flex: none; text-align: end }
.figures small { display: block }
.is-cancelled .figures { color: var(--muted-foreground); text-decoration: line-through }
