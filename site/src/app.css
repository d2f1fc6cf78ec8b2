.page { max-width: 86rem; margin-inline: auto; padding: 1.25rem clamp(0.75rem, 2.5vw, 2rem) 4rem }
main { display: grid; grid-template-columns: minmax(0, 1fr); gap: 3rem; margin-top: 1.25rem }

.planner {
  display: grid;
  grid-template-columns: minmax(0, 5fr) minmax(0, 6fr);
  gap: 1.5rem;
  align-items: start;
}

.rail { grid-column: 1 / -1 }

/* Beside the lists, the verdict can grow and shrink without moving a button under the pointer. */
@media (width >= 62rem) {
  .planner { grid-template-columns: minmax(0, 9fr) minmax(0, 12fr) minmax(0, 8fr) }
  .rail { position: sticky; top: 1rem; grid-area: 1 / 3 }

  /* Scrolling the page doesn't move the rail, so one that's taller than the window scrolls by itself. */
  .rail { grid-auto-rows: max-content; max-height: calc(100dvh - 2rem); overflow-y: auto }
}

@media (width < 46rem) {
  .planner { grid-template-columns: minmax(0, 1fr) }
}

/* Opening a dialog restyles all that's behind it, which takes seconds for a large order. So while the trays are worked out, what's out of sight is left alone, and keeps its size. */
@media screen {
  main :global(:is(.group, .dish, .stage, .labels, .shortage, .summary)) { contain-intrinsic-size: auto none }
  .resting :global(:is(.group, .dish, .stage, .labels, .shortage, .summary)) { content-visibility: auto }
}

@media print {
  .page, main { display: block; margin: 0; padding: 0 }
}
