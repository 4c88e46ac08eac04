.spare { display: inline-flex; align-items: center; gap: 0.6rem; font-variant-numeric: tabular-nums; white-space: nowrap }
.spare.is-tight { color: var(--trouble); font-weight: 700 }
.bar { display: flex; width: 4rem; height: 0.5rem; overflow: hidden; border-radius: 1rem; background: var(--border) }
.bar span { background: var(--good) }
.is-tight .bar span { background: var(--trouble) }
