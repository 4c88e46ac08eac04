.scroller {
  overflow: auto;
  isolation: isolate;
  border: 1px solid var(--border);
  border-radius: var(--radius);
  background: var(--card);
}

/* The lines rely on every row and every column being the same size. */
.sheet {
  --name-width: 7.5rem;
  --row-height: 2.25rem;
  position: relative;
  min-width: calc(var(--name-width) + var(--columns) * 4.25rem);
  max-width: calc(var(--name-width) + var(--columns) * 11rem);
}

.lines {
  position: absolute;
  inset: auto 0 0 var(--name-width);
  width: calc(100% - var(--name-width));
  height: calc(var(--rows) * var(--row-height));
  pointer-events: none;
}

.lines path {
  fill: none;
  stroke: var(--tape);
  stroke-width: 2.5;
  opacity: 0.55;
  vector-effect: non-scaling-stroke;
  transition: opacity 0.15s;
}

table { width: 100%; margin: 0; border: 0; border-collapse: separate; border-spacing: 0; table-layout: fixed }
th, td { box-sizing: border-box; padding: 0; border: 0; text-align: center; vertical-align: middle }
tbody th, td { height: var(--row-height) }
tbody tr { background: none }
td:nth-child(even), thead th:nth-child(even) { background: color-mix(in oklab, var(--foreground) 3.5%, transparent) }

thead th {
  padding: 0.5rem 0.125rem;
  border-bottom: 1px solid var(--border);
  color: var(--foreground);
  font-size: 0.72rem;
  line-height: 1.2;
  vertical-align: top;
  white-space: normal;
}

thead small { display: block; margin-bottom: 0.2rem; color: var(--muted-foreground); font-size: 0.68rem; font-weight: 400 }
.title { display: -webkit-box; overflow: hidden; overflow-wrap: anywhere; -webkit-box-orient: vertical; -webkit-line-clamp: 3 }
thead th.is-short { color: var(--trouble); box-shadow: inset 0 -3px var(--trouble) }

th.name {
  position: sticky;
  left: 0;
  z-index: 2;
  width: var(--name-width);
  padding: 0 0.25rem 0 0.75rem;
  overflow: hidden;
  background: var(--card);
  box-shadow: 1px 0 var(--border);
  color: var(--foreground);
  font-size: 0.85rem;
  font-weight: 600;
  line-height: 1.1;
  text-align: left;
  text-overflow: ellipsis;
  white-space: nowrap;
}

thead th.name { padding-bottom: 0.5rem; color: var(--muted-foreground); font-size: 0.72rem; vertical-align: bottom }

.pill {
  position: relative;
  display: inline-flex;
  align-items: center;
  justify-content: center;
  gap: 0.15rem;
  box-sizing: border-box;
  min-width: 1.6rem;
  height: 1.5rem;
  padding: 0 0.3rem;
  border: 2px solid transparent;
  border-radius: 1rem;
  background: var(--muted);
  color: var(--muted-foreground);
  font-size: 0.8rem;
  font-weight: 700;
  vertical-align: middle;
}

.pill :global(svg) { width: 0.78rem; height: 0.78rem; stroke-width: 2.5 }
.pill.is-live { border-color: var(--tape); background: var(--card); color: var(--tape) }
.pill.is-live.role-sings { background: var(--tape); color: var(--on-tape) }
.pill.is-uncovered { border: 2px dashed var(--trouble); background: var(--trouble-wash); color: var(--trouble) }

/* The arrowhead points to the wing that they leave by. */
.pill::after { content: ""; position: absolute; border: 4px solid transparent }
.pill.exit-left::after { right: calc(100% + 3px); border-right: 5px solid var(--foreground) }
.pill.exit-right::after { left: calc(100% + 3px); border-left: 5px solid var(--foreground) }

.pin {
  position: absolute;
  top: -0.5rem;
  right: -0.5rem;
  display: grid;
  place-items: center;
  width: 0.95rem;
  height: 0.95rem;
  border-radius: 50%;
  background: var(--foreground);
  color: var(--card);
}

.pin :global(svg) { width: 0.62rem; height: 0.62rem; fill: currentColor }

td { cursor: pointer; scroll-margin: 1rem 1rem 1rem var(--name-width) }
td.is-changed { background: var(--changed-corner), var(--changed-wash) }
td:hover { background: color-mix(in oklab, var(--primary) 12%, transparent) }
td[aria-selected="true"] { border-radius: 0.4rem; outline: 2px solid var(--muted-foreground); outline-offset: -2px }
td:focus { outline: 2px solid var(--primary-text); outline-offset: -2px }

/* The selected part's microphone stands out from the others. */
.lines:has(.is-followed) path { opacity: 0.2 }
.lines:has(.is-followed) path.is-followed { opacity: 1; stroke-width: 4 }

@media (max-width: 40rem) {
  .sheet { --name-width: 5.5rem }
}

th.name small { display: block; overflow: hidden; color: var(--muted-foreground); font-size: 0.68rem; font-weight: 400; text-overflow: ellipsis }
.is-out th.name span { color: var(--muted-foreground); text-decoration: line-through }
.is-out .pill { opacity: 0.45 }

.is-skipped { --hatching: repeating-linear-gradient(135deg, color-mix(in oklab, var(--foreground) 10%, transparent) 0 1px, transparent 1px 6px) }
td.is-skipped, thead th.is-skipped { background-image: var(--hatching) }
td.is-skipped.is-changed { background-image: var(--changed-corner), var(--hatching) }
.is-skipped .pill { opacity: 0.6 }
.is-skipped .title { color: var(--muted-foreground); font-weight: 400 }
.is-skipped b { color: var(--foreground) }

/* A large cast scrolls under the numbers' titles, so the selected part's controls stay in sight. */
@media screen and (min-width: 62rem) {
  .scroller { max-height: max(37rem, 100dvh - 11rem) }
  thead { position: sticky; top: 0; z-index: 3; background: var(--card) }
  td { scroll-margin-top: 5rem }
}

@media print {
  .sheet { min-width: 0; print-color-adjust: exact }
}
