.slate { --chalk: #f6f1e7; overflow: hidden; border-radius: 12px; background: #262321; color: var(--chalk) }

.sticks {
  height: 1.75rem;
  border-bottom: 2px solid #0d0c0b;
  background:
    repeating-linear-gradient(55deg, var(--chalk) 0 2rem, #0d0c0b calc(2rem + 1px) 4rem, var(--chalk) calc(4rem + 1px)) top / 100% 47% no-repeat,
    repeating-linear-gradient(125deg, var(--chalk) 0 2rem, #0d0c0b calc(2rem + 1px) 4rem, var(--chalk) calc(4rem + 1px)) bottom / 100% 47% no-repeat,
    #0d0c0b;
  box-shadow: inset 0 0 0 2px #0d0c0b;
  border-radius: 12px 12px 0 0;
}

.top { display: flex; flex-wrap: wrap; gap: 0.75rem 1.5rem; align-items: center; justify-content: space-between; padding: 0.875rem 1.25rem }
h1 { font-size: clamp(1.5rem, 4vw, 2rem); line-height: 1.15 }
hgroup p, dt { color: #bdb4a6 }

dl { display: flex; flex-wrap: wrap; gap: 0; margin: 0 0 0 -1px }
dl > div { flex: 1 1 auto; padding: 0.5rem 1.25rem 0.625rem; border: solid #4d4842; border-width: 1px 0 0 1px }
dl > .production { flex: 5 1 18rem; min-width: 0 }
.production dd { display: flex; align-items: center; gap: 0.5rem }
.production button { flex: none }
dt { font-size: 0.6875rem; letter-spacing: 0.1em; text-transform: uppercase }
dd { margin: 0; font-size: 1.25rem; font-weight: 600; font-variant-numeric: tabular-nums; overflow-wrap: anywhere }

@media (width < 46rem) {
  .top, dl > div { padding-inline: 0.75rem }
  dd { font-size: 1rem }
}
