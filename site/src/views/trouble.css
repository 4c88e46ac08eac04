.panel.trouble { gap: 0.45rem; border-color: var(--trouble) }
h2 { color: var(--trouble) }
h3 { margin: 0.3rem 0 0; font-family: var(--font-sans); font-size: 0.85rem }
p { font-size: 0.82rem }
.uncovered, .cut { display: grid; gap: 0.3rem; margin: 0; padding: 0; list-style: none }
li { margin: 0 }

li button, .remedy {
  display: grid;
  justify-content: stretch;
  gap: 0.1rem;
  width: 100%;
  height: auto;
  padding: 0.4rem 0.55rem;
  border-radius: var(--radius);
  font-size: 0.85rem;
  line-height: 1.25;
  overflow-wrap: anywhere;
  text-align: left;
  white-space: normal;
}

li button { background: var(--trouble-wash) }
.remedy small { color: var(--good) }
