.doorway { width: 100%; max-width: 25rem; margin: 6vh auto 0; padding: 1rem }
.doorway hgroup, .language { text-align: center }
.parade { --picture-size: 3.25rem; display: flex; justify-content: center }

.sign-in-again { width: 27rem; border: 0; background: none; box-shadow: none }
.sign-in-again[open] { display: grid }
.sign-in-again > .row { order: -1 }
.sign-in-again .doorway { margin-top: 0 }
.sign-in-again::backdrop { background: var(--background) }

.doorway :global(button.primary) { width: 100% }
