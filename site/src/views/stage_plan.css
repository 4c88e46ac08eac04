/* Backstage is dark, whatever the rest of the page is. */
.stage-plan {
  display: block;
  width: 100%;
  min-width: 44rem;
  max-height: max(26rem, 100dvh - 19rem);
  background: #0b1426;
  color-scheme: dark;
  text-anchor: middle;
}

.boards { fill: #4a3622 }
.plank { stroke: #0003 }
.footlights { fill: none; stroke: #ffe2a1; stroke-width: 7; stroke-dasharray: 0 28; stroke-linecap: round; filter: drop-shadow(0 4px 6px #ffd27a) }
.curtain { stroke: #8f1f33; stroke-width: 12; stroke-dasharray: 62 34; stroke-linecap: round }
.passage { stroke: #33435f; stroke-width: 2; stroke-dasharray: 8 8 }
.sign { fill: #8b9bb8; font-size: 13px; letter-spacing: 0.2em }

.figure text { fill: #c4cee0; font-size: 14px }
.performer circle { fill: #2c3b57; transition: fill 0.4s }
.performer svg { color: #3a2a16; font-size: 24px }
.performer.is-on circle { fill: #fff3d9; filter: drop-shadow(0 0 14px #ffd98a) }
.performer.is-on text { fill: #fff; font-weight: 700 }
.performer.is-uncovered circle { fill: #ff9b94; stroke: #fff; stroke-width: 3; stroke-dasharray: 5 4 }
.dresser rect { fill: #0b1426; stroke: var(--brass); stroke-width: 3 }
.dresser text { fill: var(--brass); font-size: 12px }
.pack circle { fill: var(--tape); stroke: #0b1426; stroke-width: 2 }
.pack text { fill: #0b1426; font-weight: 700 }

@media (prefers-reduced-motion: no-preference) {
  .figure { transition: translate 0.35s ease-out }
}
