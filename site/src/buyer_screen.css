.contact { --gap: .25rem 1.25rem; margin-top: -.75rem }
.contact a { display: inline-flex; align-items: center; gap: .4rem }
.contact p { white-space: pre-line }

.sheet { display: grid; grid-template-columns: minmax(0, 1fr); gap: 1.5rem; align-items: start }
@media (width > 62rem) { .sheet { grid-template-columns: minmax(0, 1fr) 20rem } }
