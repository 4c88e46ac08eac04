header { display: flex; align-items: center; gap: 0.4rem }
hgroup { flex: 1; gap: 0; min-width: 0; margin: 0; overflow-wrap: anywhere }
hgroup p { margin: 0; font-size: 0.85rem }
.segmented { display: flex; width: 100% }
.segmented button { flex: 1; padding-inline: 0.25rem; font-size: 0.8rem }
.roles button { flex-direction: column; gap: 0.1rem; height: auto; padding-block: 0.35rem }
.pin { font-size: 0.8rem }
.pin-buttons { display: flex; flex-wrap: wrap; gap: 0.4rem }
.hint :global(dl) { font-size: 0.82rem }

/* With no room beside the grid, the controls rest at the bottom of the window. */
@media (max-width: 62rem) {
  .inspector {
    position: fixed;
    inset: auto 0 0;
    z-index: 5;
    grid-template-columns: repeat(auto-fit, minmax(17rem, 1fr));
    gap: 0.5rem;
    border-radius: var(--radius) var(--radius) 0 0;
    box-shadow: 0 -6px 24px #0003;
  }

  .pin { display: flex; align-items: center; gap: 0.5rem }
  .pin select { flex: 1 }
  .hint { display: none }
}

@media print {
  .inspector, .hint { display: none }
}
