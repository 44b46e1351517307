.results {
  --picture-size: 3rem;
  display: grid;
  grid-template-columns: minmax(0, 1fr);
  gap: .5rem;
  padding: 0;
  list-style: none;
}

/* The pile goes on the next line if a word of the name needs its room. */
.results li {
  display: flex;
  flex-wrap: wrap;
  align-items: center;
  gap: .3rem .8rem;
  padding: .6rem .9rem;
}

.results li > span { margin-inline-start: auto }
.results div { flex: 1; max-width: calc(100% - var(--picture-size) - .8rem) }
.results a { font-size: 1.1rem; font-weight: 600; overflow-wrap: break-word }
.results small { display: block }
.place { font-size: 1.75rem }
.add { height: auto; min-height: 2.75rem; white-space: normal; overflow-wrap: anywhere }
