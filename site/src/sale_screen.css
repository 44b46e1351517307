/* A name can have characters that turn what follows round, or draw over it. They stop at its box. */
.seller { display: inline-block; overflow: clip }

/* A name can't be made to look like this. */
.username { color: var(--foreground); font-weight: 700 }
