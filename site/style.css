@import "stet/look";

@palette { color: #1f4e8c }

:root {
  --font-heading: "Iowan Old Style", "Palatino Linotype", Georgia, "Liberation Serif", serif;
  --navy: #10213d;
  --brass: #e9bf6b;
  --good: light-dark(#17663a, #7fdca4);
  --good-wash: light-dark(#e0f4e7, #12301f);
  --trouble: light-dark(#bb1f1f, #ff9b94);
  --trouble-wash: light-dark(#fdeaea, #3d1715);
  --changed-wash: light-dark(#fdf0c8, #41340f);
  --changed-corner: linear-gradient(135deg, var(--foreground) 0.45rem, transparent 0.48rem);
  --on-tape: light-dark(#fff, #0d1422);
}

/* Each microphone has a color of tape. None is red, which is kept for someone who's uncovered. */
.tape-0 { --tape: light-dark(#1f62d0, #79adff) }
.tape-1 { --tape: light-dark(#b85a00, #ffab5e) }
.tape-2 { --tape: light-dark(#187f3f, #6bd68e) }
.tape-3 { --tape: light-dark(#8a3ad0, #c79aff) }
.tape-4 { --tape: light-dark(#007c89, #52d3de) }
.tape-5 { --tape: light-dark(#c22a86, #ff8fcb) }
.tape-6 { --tape: light-dark(#7d7300, #dfd352) }
.tape-7 { --tape: light-dark(#38389c, #a5a9f5) }
.tape-8 { --tape: light-dark(#77492f, #d6ac92) }
.tape-9 { --tape: light-dark(#4c6272, #adc3d1) }
.tape-10 { --tape: light-dark(#4d7a00, #b2e26a) }
.tape-11 { --tape: light-dark(#772a63, #e2a9d5) }

.mic-tag {
  padding: 0.1rem 0.5rem;
  border-radius: 1rem;
  background: var(--tape);
  color: var(--on-tape);
  font-size: 0.8rem;
  font-weight: 700;
  white-space: nowrap;
}

.masthead {
  display: flex;
  flex-wrap: wrap;
  align-items: center;
  gap: 0.5rem 0.8rem;
  padding: 0.6rem max(1rem, 50vw - 45rem);
  border-bottom: 3px solid var(--brass);
  background: var(--navy);
  color: #fff;
}

.emblem {
  display: grid;
  place-items: center;
  width: 2.4rem;
  height: 2.4rem;
  border-radius: 50%;
  background: var(--brass);
  color: var(--navy);
  font-size: 1.15rem;
}

.masthead hgroup { flex: 1 1 8rem; gap: 0; min-width: 0; margin: 0 }
.masthead hgroup p { margin: 0; color: var(--brass); font-size: 0.66rem; letter-spacing: 0.12em; text-transform: uppercase }
.masthead h1 { margin: 0; overflow: hidden; font-size: 1.4rem; line-height: 1.2; text-overflow: ellipsis; white-space: nowrap }

.page > main { display: grid; grid-template-columns: minmax(0, 1fr); gap: 0.8rem; padding: 0.7rem max(1rem, 50vw - 45rem) 2rem }

.masthead .tools { display: flex; align-items: center; gap: 0.25rem }
.masthead .tools > .ghost { color: #fff }
.masthead .tools > .ghost:is(:hover, :active, [aria-expanded="true"]) { background: #fff2 }
.masthead .call { background: var(--brass); color: var(--navy) }
.masthead .call:hover { filter: brightness(1.08) }

.panel {
  display: grid;
  gap: 0.7rem;
  align-content: start;
  box-sizing: border-box;
  padding: 0.85rem;
  border: 1px solid var(--border);
  border-radius: var(--radius);
  background: var(--card);
}

.panel h2 { margin: 0; font-size: 1.1rem }
.panel p { margin: 0 }

.screen-bar { display: flex; flex-wrap: wrap; align-items: center; justify-content: space-between; gap: 0.6rem 1.5rem }
.screen-bar [role="tablist"] { max-width: 100%; margin: 0 }
[role="tabpanel"] { margin: 0; padding: 0 }

.setup { display: grid; grid-template-columns: minmax(0, 5fr) minmax(0, 3fr) minmax(0, 4fr); gap: 1rem; align-items: start }
.entries { display: grid; gap: 0.3rem; margin: 0; padding: 0; list-style: none }
.entry { display: flex; flex: 1; flex-direction: row; align-items: center; gap: 0.35rem; min-width: 0; margin: 0 }
.entry > input { flex: 1; width: 0; min-width: 0 }
.entry > input.time { flex: none; width: 4.2rem; font-variant-numeric: tabular-nums; text-align: right }
.entry > button, .entry > select { flex: none; width: auto }
.panel > * { min-width: 0 }

.column-names { display: flex; align-items: end; justify-content: end; gap: 0.35rem; margin: 0 1.35rem -0.5rem 0; color: var(--muted-foreground); font-size: 0.72rem; line-height: 1.2 }
.column-names span { width: 4.2rem; text-align: right }
.running-order ul { gap: 0.3rem }
.running-order li { padding: 0; border: 0; background: none }
.running-order .skip { display: flex; flex: none; justify-content: center; width: 2.4rem; text-align: center }

@media (max-width: 62rem) {
  .setup { grid-template-columns: minmax(0, 1fr) }
}

@media screen {
  html, body { background: light-dark(#f7f4ee, #0e1420) }
}

@media (max-width: 40rem) {
  .masthead .tools { flex: 1 0 100% }
  .masthead .call { margin-left: auto }
  .screen-bar [role="tablist"] { gap: 0.8rem; font-size: 0.85rem }

  /* This leaves room for the titles. */
  .running-order .entry > input.time, .column-names span { width: 3rem }
  .running-order .entry > input { padding-inline: 0.25rem }
}

@media print {
  .masthead, .screen-bar, .toasts { display: none }
  .page > main { display: block; padding: 0 }

  /* Printers leave out backgrounds. */
  .mic-tag { border: 1.5px solid var(--tape); background: none; color: var(--foreground) }
}
