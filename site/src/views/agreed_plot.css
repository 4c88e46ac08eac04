.panel.agreed-plot { gap: 0.45rem }
.row { --gap: 0.35rem }
h3 { margin: 0.3rem 0 0; font-family: var(--font-sans); font-size: 0.85rem }
p { font-size: 0.82rem }
.changed-parts { display: grid; gap: 0.3rem; margin: 0; padding: 0; list-style: none }
li { margin: 0 }

li button {
  display: grid;
  justify-content: stretch;
  gap: 0.1rem;
  width: 100%;
  height: auto;
  padding: 0.4rem 0.55rem;
  border-radius: var(--radius);
  background: var(--changed-wash);
  font-size: 0.85rem;
  line-height: 1.25;
  opacity: 1;
  overflow-wrap: anywhere;
  text-align: left;
  white-space: normal;
}
