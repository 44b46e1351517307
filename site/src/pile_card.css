.pile-number {
  display: inline-grid;
  place-items: center;
  flex: none;
  min-width: 1.75em;
  height: 1.75em;
  padding-inline: .2em;
  border-radius: .45em;
  background: oklch(.48 .13 var(--hue));
  color: #fff;
  font-weight: 700;
  line-height: 1;
  print-color-adjust: exact;
}

.pile {
  display: grid;
  grid-template: 1fr auto / auto minmax(0, 1fr);
  gap: .75rem .9rem;
  padding: 1rem;
}

.pile h2 { margin: 0; font-size: 1.75rem }
.pile .sales { grid-column: 1 / -1 }

.tiles {
  display: grid;
  grid-template-columns: repeat(auto-fill, minmax(min(12rem, 100%), 1fr));
  align-content: start;
  margin: 0;
  padding: 0;
  list-style: none;
}

.tiles a {
  display: flex;
  align-items: center;
  gap: .6rem;
  padding: .25rem .4rem;
  border-radius: var(--radius);
  color: inherit;
  font-weight: 500;
  line-height: 1.25;
  text-decoration: none;
  overflow-wrap: anywhere;
}

.tiles a:hover { background: var(--wash) }

.sales {
  display: grid;
  grid-template-columns: none;
  gap: .15rem;
  margin: 0;
  padding-top: .7rem;
  border-top: 1px solid var(--border);
  font-size: .875rem;
}

.sales div { display: flex; flex-wrap: wrap; gap: 0 1rem }
.sales dt { color: var(--muted-foreground); font-weight: 400 }
.sales dd { margin: 0 0 0 auto; text-align: end }
.no-buyer { display: flex; align-items: center; gap: .5rem; color: var(--muted-foreground) }

/* The mark goes under a name that needs the room. */
.label {
  display: flex;
  flex: 1;
  flex-wrap: wrap;
  align-items: center;
  justify-content: space-between;
  gap: .15rem .6rem;
}
