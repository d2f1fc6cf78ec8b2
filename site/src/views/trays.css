.pans { display: flex; flex-wrap: wrap; gap: 0.75rem }

.pan {
  --size: 1.25rem;
  position: relative;
  display: grid;
  grid-template-columns: repeat(var(--columns), var(--size));
  gap: calc(var(--size) / 4) calc(var(--size) / 3);
  padding: 0.5rem 0.75rem;
  border: 3px solid var(--steel);
  border-inline-width: 7px;
  border-radius: 10px;
  background: var(--steel-floor);
  box-shadow: inset 0 2px 5px rgb(0 0 0 / 0.2), 0 2px 2px rgb(0 0 0 / 0.15);
}

.crowded { --size: 0.625rem }
.stacked { margin-right: 0.75rem; box-shadow: 2px 2px var(--card), 4px 4px var(--steel), 6px 6px var(--card), 8px 8px var(--steel) }
.stacked b { position: absolute; top: -0.7rem; right: -1rem; padding: 0 0.4rem; border-radius: 1rem; background: var(--foreground); color: var(--card); font-size: 0.75rem }

.portion { flex: none; box-sizing: border-box; width: var(--size); height: var(--size); border-radius: 50%; background: var(--group); transition: opacity 150ms }
.taken { box-shadow: inset 0 -2px rgb(0 0 0 / 0.18) }
.spare { border: 1.5px solid var(--input); background: var(--card) }
.dimmed { opacity: 0.15 }

/* A portion that's held back is drawn as a box with a label on it. */
.held { border-radius: 18%; background: linear-gradient(#fff, #fff) 50% 35% / 55% 22% no-repeat var(--group) }

.legend { --size: 0.7rem; display: flex; flex-wrap: wrap; gap: 0.125rem 0.875rem; color: var(--muted-foreground); font-size: 0.8125rem }
.legend li { display: flex; align-items: center; gap: 0.3rem }

@media (prefers-reduced-motion: no-preference) {
  .taken { animation: dish-up 220ms ease-out backwards }
}

@keyframes dish-up {
  from { scale: 0.3; opacity: 0 }
}
