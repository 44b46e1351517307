.contact { --gap: .25rem 1.25rem; margin-top: -.75rem; overflow-wrap: anywhere }
.contact a { display: inline-flex; align-items: center; gap: .4rem }
.contact p { white-space: pre-line }

/* From this width the prices are beside the items (`.with-aside`). */
@media (width > 62rem) { .to-prices { display: none } }
