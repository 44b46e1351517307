.apart { margin-top: .5rem }
.separations { display: grid; gap: .5rem; margin: 0; padding: 0; list-style: none }
.separation { display: flex; align-items: start; gap: .9rem; padding: .8rem 1rem }
.separation div { flex: 1; min-width: 0; overflow-wrap: anywhere }
.separation h3 { margin: 0 0 .2rem; font-size: 1rem }
.separation p { margin: .15rem 0 0; color: var(--muted-foreground) }
.separation b { color: var(--foreground); font-weight: 600 }
.place { font-size: 1.35rem }
.likenesses { --picture-size: 2.25rem; display: flex }

@media (width < 40rem) { .likenesses { flex-direction: column } }

/* On the narrowest phones, the names need the pictures' room. */
@media (width < 22.5rem) {
  .separation { flex-wrap: wrap; row-gap: .3rem }
  .likenesses { flex-direction: row; justify-content: end; width: 100% }
}
