.how-it-works {
  display: grid;
  grid-template-columns: repeat(auto-fit, minmax(min(17rem, 100%), 1fr));
  gap: 1.5rem;
  padding: 0;
  list-style: none;
}

li { display: flex; gap: 1rem; margin: 0 }

.medallion {
  display: grid;
  flex: none;
  place-items: center;
  width: 2.75rem;
  height: 2.75rem;
  border-radius: 50%;
  background: var(--tape);
  color: var(--primary-text);
  font-size: 1.25rem;
}
