/* The avatar and the menu keep their places, and the tags go under a name that needs the room. */
.list li { flex-wrap: nowrap; align-items: center; gap: .6rem }
.person, .tags { display: flex; flex-wrap: wrap; align-items: center; gap: .25rem .6rem }
.person div { flex: 1 1 auto }
.person small { display: block }

.code {
  padding: .8rem;
  border-radius: var(--radius);
  background: var(--wash);
  font: 600 1.35rem ui-monospace, monospace;
  text-align: center;
  user-select: all;
}
