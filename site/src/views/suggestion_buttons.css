.suggestion {
  display: grid;
  grid-template-columns: auto minmax(0, 1fr);
  gap: 0 0.625rem;
  align-items: center;
  padding: 0.625rem 0.75rem;
  border: 1px solid var(--input);
  border-radius: var(--radius);
  text-align: start;
  cursor: pointer;
}

.suggestion :global(svg) { grid-row: span 2 }
.suggestion :global(small) { color: inherit; opacity: 0.8 }
.suggestion:hover { background: var(--secondary) }
.best { border-color: transparent; background: var(--primary); color: var(--primary-foreground) }
.best:hover { background: var(--primary-hover) }
