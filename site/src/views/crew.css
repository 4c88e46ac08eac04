.rack { display: flex; flex-wrap: wrap; gap: 0.6rem 0.4rem; padding-top: 0.4rem }

.pack {
  position: relative;
  display: grid;
  place-items: center;
  gap: 0;
  width: 2.3rem;
  height: 3rem;
  padding: 0.25rem 0;
  border: 2px dashed var(--muted-foreground);
  border-radius: 0.4rem;
  background: none;
  color: var(--muted-foreground);
  font-weight: 700;
}

.pack[aria-pressed="true"] { border: 2px solid var(--tape); background: var(--tape); color: var(--on-tape) }

/* This is the pack's aerial. */
.pack[aria-pressed="true"]::before {
  content: "";
  position: absolute;
  bottom: 100%;
  left: 0.25rem;
  width: 3px;
  height: 0.5rem;
  border-radius: 2px;
  background: var(--tape);
}
