.understudy-dialog { width: min(46rem, 100vw - 2rem); max-width: none }
h3 { margin: 0; font-family: var(--font-sans); font-size: 0.9rem }
form { display: grid; gap: 0.4rem; max-width: none }
.candidates { margin-top: 0.4rem; display: grid; grid-template-columns: repeat(auto-fill, minmax(min(19rem, 100%), 1fr)); gap: 0.35rem }

.candidates button {
  position: relative;
  display: grid;
  align-content: start;
  justify-content: stretch;
  gap: 0;
  height: auto;
  padding: 0.35rem 0.6rem;
  line-height: 1.3;
  text-align: left;
  white-space: normal;
}

.candidates small { color: var(--muted-foreground); font-weight: 400 }
.candidates b { color: var(--trouble) }
.candidates .is-best { background: var(--good-wash) }
.badge { position: absolute; top: 0.2rem; right: 0.3rem }
