img {
  align-self: start;
  justify-self: start;
  max-width: 100%;
  max-height: 20rem;
  border-radius: var(--radius);
}
