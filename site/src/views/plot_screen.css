.plot-screen { display: grid; grid-template-columns: minmax(0, 1fr) 18rem; gap: 1rem; align-items: start }
aside { display: grid; grid-template-columns: minmax(0, 1fr); gap: 0.75rem }

.legend {
  display: flex;
  flex-wrap: wrap;
  gap: 0.2rem 1rem;
  margin: 0.6rem 0 0;
  padding: 0;
  color: var(--muted-foreground);
  font-size: 0.78rem;
  list-style: none;
}

.legend li { display: flex; align-items: center; gap: 0.3rem; margin: 0 }

@media (max-width: 62rem) {
  /* The room below lets the last rows scroll clear of the selected part's controls. */
  .plot-screen { grid-template-columns: minmax(0, 1fr); padding-bottom: 16rem }
}
