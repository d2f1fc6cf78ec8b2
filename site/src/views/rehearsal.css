.stage { grid-template-columns: 14rem minmax(0, 1fr); gap: 1.25rem; padding: 1rem }
.risks { align-self: start; max-height: 28rem; overflow-y: auto }
.risks :global([role=tab]) { flex: none; height: auto; padding: 0.4rem 0.625rem; white-space: normal }
.risks :global([aria-selected=true]) { background: var(--muted); font-weight: 600 }
.panel { padding: 0 }

.name { padding-inline-start: 1.25rem; background: radial-gradient(circle at 5px 50%, var(--group) 4.5px, transparent 5.5px); text-align: start }
.name small { display: block; color: var(--muted-foreground); font-weight: 400 }

.takes { display: grid; grid-template-columns: repeat(auto-fit, minmax(min(100%, 19rem), 1fr)); gap: 1rem; height: 100% }
.take { display: grid; gap: 0.5rem; align-content: start; padding: 1rem 1.25rem; border-radius: var(--radius); background: var(--muted) }
.take h3 { color: var(--muted-foreground); font-size: 0.75rem; letter-spacing: 0.08em; text-transform: uppercase }
.take h4 { margin-top: 0.625rem; font-size: 0.875rem }
.outcome { font-family: var(--font-heading); font-size: 1.5rem; font-weight: 700; line-height: 1.1 }

@media (width < 46rem) {
  .stage { grid-template-columns: minmax(0, 1fr); padding: 0.625rem }
  .risks { display: grid; grid-template-columns: 1fr 1fr }
}
