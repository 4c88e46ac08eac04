.absence { display: grid; justify-items: start; gap: 0.35rem; font-size: 0.85rem; overflow-wrap: anywhere }
.set-aside { color: var(--trouble) }
