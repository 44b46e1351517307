img { width: 100%; max-height: 22rem; border-radius: var(--radius); background: var(--muted); object-fit: contain }
