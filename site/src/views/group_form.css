.of-whom { display: grid; gap: 0.5rem; padding: 0.75rem; border-radius: var(--radius); background: var(--secondary) }
.of-whom .row { font-weight: 500 }
.of-whom input { width: 4rem; text-align: center }
