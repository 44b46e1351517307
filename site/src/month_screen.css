.chooser { display: grid; gap: 1rem 1.5rem; align-items: start }
.candidates { --gap: .6rem }
.candidate { display: flex; align-items: center; gap: 1rem; padding: .9rem 1.1rem; cursor: pointer }
.candidate:has(:checked) { border-color: var(--primary); background: var(--wash) }
.candidate input { width: 1.5rem; height: 1.5rem; flex: none; margin: 0 }
.candidate strong { font-size: 1.1rem }
.candidate small { display: block; min-height: 1lh; font-size: .9rem }
.is-stale :is(.candidate small, .outcome, .unsold, .stranded, .heaps) { opacity: .5 }

.outcome { display: grid; grid-template-columns: 1fr 1fr; gap: 1rem; margin: 0 }

.outcome div {
  display: flex;
  flex-wrap: wrap;
  align-items: baseline;
  align-content: start;
  gap: 0 .6rem;
}

.outcome dt { width: 100%; color: var(--muted-foreground); font-size: .9rem }
.outcome dd { margin: 0 }
.count { font-size: 2.75rem; font-weight: 700; line-height: 1.1 }

.heaps {
  --picture-size: 2.75rem;
  display: grid;
  grid-template-columns: repeat(auto-fill, minmax(9.5rem, 1fr));
  align-items: end;
  grid-column: 1 / -1;
  gap: .75rem;
  margin: .75rem 0 0;
  padding: 0;
  list-style: none;
}

.heaps li {
  display: flex;
  flex-wrap: wrap;
  justify-content: center;
  padding: .9rem .7rem .4rem;
  border-bottom: 3px solid var(--primary);
  border-radius: 2.5rem 2.5rem .3rem .3rem;
  background: var(--wash);
}

.heaps small { width: 100%; margin-top: .3rem; text-align: center; overflow-wrap: anywhere }

/* In a tall window the figures stay in view while the coordinator goes down the list. They always
   leave room for a buyer, however many names and warnings they have. */
@media (width <= 50rem) and (height >= 38rem) {
  .summary {
    position: sticky;
    bottom: calc(var(--look-bars) / 2 + .75rem);
    max-height: calc(100dvh - var(--look-bars) - 13rem);
    overflow-y: auto;
    box-shadow: 0 0 1.25rem #0003;
  }

  .summary > * { flex: none }
}

@media (width > 50rem) { .chooser { grid-template-columns: 1fr 23rem } }
