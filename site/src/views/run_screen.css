.run { display: grid; grid-template-columns: minmax(0, 1fr); gap: 0.6rem }
.play { min-width: 6rem }
.now { margin: 0 0 0 0.5rem; font-size: 1.05rem; font-variant-numeric: tabular-nums }
.now strong { margin-right: 0.4rem }
.house { overflow-x: auto; border-radius: var(--radius) }
.timeline input { display: block; width: 100%; margin: 0 }

/* The margin is half of the slider's thumb. */
.strip { position: relative; height: 2.5rem; margin: 0 0.5rem }

.block {
  position: absolute;
  box-sizing: border-box;
  padding: 0 0.3rem;
  overflow: hidden;
  border-radius: 0.25rem;
  background: color-mix(in oklab, var(--primary) 14%, var(--card));
  font-size: 0.7rem;
  line-height: 1.5rem;
  text-overflow: ellipsis;
  white-space: nowrap;
}

.tick { position: absolute; top: 1.7rem; height: 0.3rem; border-radius: 1rem; background: var(--tape) }
.tick.is-right { top: 2.1rem }
.under-way { display: flex; flex-wrap: wrap; gap: 0.4rem 1.5rem; min-height: 1.6rem; margin: 0; padding: 0; font-variant-numeric: tabular-nums; list-style: none }
.under-way li { margin: 0 }
