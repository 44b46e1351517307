form { max-width: 54rem }

.tiles {
  display: grid;
  grid-template-columns: repeat(auto-fill, minmax(4.5rem, 1fr));
  gap: .4rem;
  border: 0;
  padding: 0;
}

.tiles label {
  position: relative;
  display: flex;
  flex-direction: column;
  align-items: center;
  justify-content: center;
  gap: .2rem;
  min-height: 2.75rem;
  margin: 0;
  padding: .45rem .2rem;
  border: 1px solid var(--border);
  border-radius: var(--radius);
  font-size: .85rem;
}

/* The radio button covers its tile, and the tile shows whether it's chosen. */
.tiles input {
  position: absolute;
  inset: 0;
  width: 100%;
  height: 100%;
  margin: 0;
  opacity: 0;
  cursor: pointer;
}

.tiles label:has(:checked) {
  border-color: var(--primary);
  box-shadow: 0 0 0 1px var(--primary);
  background: var(--wash);
}

.tiles label:has(:focus-visible) { outline: 2px solid var(--ring); outline-offset: 2px }
