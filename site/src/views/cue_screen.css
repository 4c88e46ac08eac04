.cue-screen { display: grid; gap: 0.8rem }
.sheets { display: grid; grid-template-columns: repeat(auto-fit, minmax(min(26rem, 100%), 1fr)); gap: 1rem; align-items: start }

.cue-sheet {
  padding: 1.1rem 1.4rem 1.4rem;
  border: 1px solid var(--border);
  border-radius: var(--radius);
  background: var(--card);
  overflow-wrap: anywhere;
}

header { display: flex; flex-wrap: wrap; align-items: baseline; justify-content: space-between; gap: 0 1rem; margin-bottom: 0.6rem; border-bottom: 3px double var(--foreground) }
h2 { margin: 0 0 0.3rem; font-family: var(--font-heading); font-size: 1.7rem }
h3 { margin: 1rem 0 0.4rem; color: var(--muted-foreground); font-family: var(--font-sans); font-size: 0.72rem; letter-spacing: 0.08em; text-transform: uppercase }
p { margin: 0 }
.notice { font-weight: 700 }
.is-trouble, .deadline.is-tight { color: var(--trouble); font-weight: 700 }

.presets, .returns { display: flex; flex-wrap: wrap; gap: 0.4rem 1.2rem; margin: 0; padding: 0; list-style: none }
li { margin: 0 }
.cues { margin: 0; padding: 0; list-style: none }

.cues li {
  display: grid;
  grid-template-columns: 3.4rem minmax(0, 1fr) auto;
  gap: 0.7rem;
  padding: 0.5rem 0;
  border-top: 1px solid var(--border);
  break-inside: avoid;
}

.time { font-size: 1.1rem; font-variant-numeric: tabular-nums; font-weight: 700; line-height: 1.25; text-align: right }
.moment { font-weight: 700 }
.instruction { margin: 0.15rem 0 }
.deadline { color: var(--muted-foreground); font-size: 0.82rem }

/* The marks are words, lines and borders, since paper may have no color and no backgrounds. */
.stamp { padding: 0 0.35rem; border: 2px solid var(--foreground); font-size: 0.85rem; font-weight: 800; white-space: nowrap }
.cues li.is-marked { margin-left: -0.6rem; padding-left: calc(0.6rem - 4px); border-left: 4px solid var(--foreground) }
.not-tonight { margin-top: 1.6rem; padding: 0.6rem 0.8rem; border: 2px dashed var(--foreground); break-inside: avoid }
.not-tonight h3 { margin-top: 0; color: var(--foreground); font-size: 0.95rem }
.not-tonight ul { margin: 0.4rem 0 0; padding: 0; list-style: none }

.desk-sheet ol { margin: 0; padding: 0; list-style: none }
.desk-sheet li { display: grid; grid-template-columns: repeat(auto-fit, minmax(min(13.5rem, 100%), 1fr)); gap: 0 0.7rem; padding: 0.4rem 0; border-top: 1px solid var(--border); break-inside: avoid }

.end { margin-top: 0.6rem; font-size: 0.82rem; font-weight: 700; text-align: center; break-before: avoid }

@media print {
  .print-bar { display: none }
  .cue-screen, .sheets { display: block }

  /* A table's heading is repeated on every page, so long as it's in one piece and isn't too tall. */
  .cue-sheet { display: table; table-layout: fixed; width: 100%; padding: 0; border: 0; font-size: 12pt }
  .running-head { display: table-header-group; break-inside: avoid }
  header p { max-height: 3lh; overflow: hidden }
  .list { display: table-cell }

  .cues:has(.is-marked) { padding-left: 0.6rem }
  .cue-sheet + .cue-sheet, .desk-sheet { break-before: page }

  /* This makes room for the dropped lines on the wing's own page. */
  .cue-sheet:has(.not-tonight) .cues li { padding-block: 0.2rem }
  .not-tonight { margin-top: 1rem; padding-block: 0.4rem; font-size: 10pt }

  /* This is a box to tick. */
  .cues li::after { content: ""; width: 1.1rem; height: 1.1rem; border: 1.5px solid }
}
