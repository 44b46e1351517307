.signs {
  display: grid;
  grid-template-columns: repeat(auto-fill, minmax(min(20rem, 100%), 1fr));
  gap: 1rem;
}

/* Its parts are measured in ems, so that paper only has to set the font's size. */
.sign { --picture-size: 5.5em; display: flex; flex-direction: column; gap: 1em }
.sign h2 { margin: 0; font-size: 4em; text-align: center }

.sign ul {
  display: flex;
  flex: 1;
  flex-wrap: wrap;
  align-content: start;
  justify-content: center;
  gap: .8em;
  margin: 0;
  padding: 0;
  list-style: none;
}

.sign li {
  display: flex;
  flex-direction: column;
  align-items: center;
  width: 6.5em;
  font-weight: 600;
  line-height: 1.2;
  text-align: center;
  overflow-wrap: anywhere;
}

.crowded ul { font-size: .65em }

/* A tile widens for a long word, but not on paper, where a sign has to fit its sheet. */
@media screen {
  .sign li { min-width: min-content }
  .sign li span { max-width: 15rem; overflow-wrap: break-word }
}

@media print {
  header { display: none }
  .signs { display: block }
  .sign { border: 0; font-size: 20pt; break-inside: avoid }
  .sign + .sign { break-before: page }
  .sign small { font-size: 10pt }
}
