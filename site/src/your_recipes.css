h2 {
  margin: 0;
  padding-bottom: 0.2rem;
  border-bottom: 1px solid var(--line);
  color: var(--gold);
  font-size: 1.1rem;
  font-style: italic;
  font-weight: 400;
}

ol { display: grid; gap: 0.3rem; margin: 0.5rem 0 0; padding: 0; list-style: none }
p { margin: 0.5rem 0 0; color: var(--gold); font-size: 0.9rem }

li { margin: 0 }

li button.recipe {
  display: grid;
  grid-template-columns: repeat(7, 1fr);
  gap: 0;
  width: 100%;
  height: 2.25rem;
  min-height: 0;
  padding: 0 0.5rem;
  border-color: var(--line);
  font-size: 0.95rem;
  font-variant-numeric: lining-nums tabular-nums;
  font-weight: 400;
}
