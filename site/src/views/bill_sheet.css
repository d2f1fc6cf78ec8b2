.sums { display: grid; grid-template-columns: 1fr; gap: 0.375rem; width: min(100%, 19rem); margin: 0 0 0 auto; font-variant-numeric: tabular-nums }
.sums > div { display: flex; align-items: baseline; justify-content: space-between; gap: 1rem }
.sums dd { margin: 0 }
.total { margin-top: 0.25rem; padding-top: 0.5rem; border-top: 2px solid; font-size: 1.25rem }
.total > * { color: inherit; font-size: inherit; font-weight: 700 }
.per-head { margin-top: -0.5rem; text-align: end }
small { white-space: nowrap }
