nav a { position: relative }

.tally {
  min-width: 1.5em;
  padding-inline: .4em;
  border-radius: 1em;
  background: #f5b83d;
  color: #33230a;
  font-size: .8em;
  font-weight: 700;
  line-height: 1.5;
  text-align: center;
}

/* On a phone the label is under its icon, and the tally goes on the icon's corner. */
@media (width < 48rem) { .tally { position: absolute; top: 0; left: calc(50% + .5rem) } }

@media print { header { display: none } }

/* A tablet's bar only has room for the links, and a small one's only for their words. */
@media (48rem <= width < 78rem) { .roomy { display: none } }
@media (48rem <= width < 58rem) { nav a :global(svg) { display: none } }
.member { max-width: 9rem; overflow: hidden; text-overflow: ellipsis }
