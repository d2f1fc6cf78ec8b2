.group { gap: 0.5rem; padding-top: 0.5rem }
.group:hover { border-color: var(--group) }
.group > header { display: flex; align-items: center; gap: 0.5rem; min-height: 2rem }
.group > header > :not(h3) { flex: none }
.group > header > button { margin-inline: auto -0.375rem }
h3 .muted { font-weight: 400 }

.party { display: grid; gap: 0.2rem; font-size: 0.8125rem }
.party strong { white-space: nowrap }

.figures { display: flex; flex-wrap: wrap; align-items: end; gap: 3px }
.figure { display: grid; justify-items: center; gap: 1px }
.figure::before, .figure::after { content: ""; box-sizing: border-box; background: var(--group) }
.figure::before { width: 8px; height: 8px; border-radius: 50% }
.figure::after { width: 13px; height: 9px; border-radius: 7px 7px 2px 2px }
.hungry::before, .hungry::after { border: 2px solid var(--destructive); background: none }
