.paper { display: flex; flex-direction: column; gap: 1rem; overflow-wrap: break-word }
.paper > header { display: flex; flex-wrap: wrap; gap: 0.5rem 1.5rem; align-items: end; justify-content: space-between; padding-bottom: 0.75rem; border-bottom: 2px solid; overflow-wrap: anywhere }
.paper h3 { font-family: var(--font-heading); font-size: 1.625rem }
.paper :global(:is(th, td):first-child) { padding-inline-start: 0 }
.paper :global(:is(th, td):last-child) { padding-inline-end: 0 }
.paper :global(:is(th, td)) { background: var(--card) }
.paper :global(td.wrap) { min-width: 5rem }
.paper :global(:is(td.wrap, .alert)) { overflow-wrap: anywhere }

@media screen {
  .papers { display: grid; grid-template-columns: repeat(auto-fit, minmax(min(100%, 26rem), 1fr)); gap: 1.5rem }
  .paper { padding: clamp(1rem, 3vw, 2.25rem); background: var(--card); box-shadow: 0 0 0 1px var(--border), 0 6px 18px rgb(60 40 10 / 0.1) }
}

@media print {
  #paperwork { display: block }
  .paper + .paper { break-before: page }
}
