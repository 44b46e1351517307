.sheets {
  display: grid;
  grid-template-columns: repeat(auto-fill, minmax(min(28rem, 100%), 1fr));
  gap: 1rem;
  align-items: start;
}

h2 a { color: inherit }
