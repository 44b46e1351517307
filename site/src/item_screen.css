.subject {
  --picture-size: 5.5rem;
  display: flex;
  flex: 1 1 18rem;
  flex-wrap: wrap;
  align-items: center;
  gap: 0 1rem;
  min-width: 0;
  overflow-wrap: anywhere;
}

/* The name goes under the picture if one of its words needs the room. */
.subject div { flex: 1; max-width: 100% }
.subject h1 { margin: 0; overflow-wrap: break-word }
.subject p { margin: .15rem 0 0 }
.hint { white-space: pre-line }

.answer {
  display: grid;
  grid-template-columns: auto minmax(0, 1fr);
  align-items: center;
  gap: .75rem 1.1rem;
}

.answer:not(.set-aside) { border-color: var(--primary); background: var(--wash) }
.answer h2 { font-size: 1.6rem }
.mark { display: flex; color: var(--ask); font-size: 2.5rem }
.mark > :global(svg) { width: 3.5rem; height: 3.5rem }
.company { grid-column: 1 / -1 }
