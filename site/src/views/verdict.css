.verdict { --tone: var(--muted-foreground); --wash: var(--secondary); gap: 0.75rem; overflow: hidden; padding-block: 0 1rem }
.short { --tone: var(--destructive); --wash: var(--destructive-soft) }
.fed { --tone: var(--success); --wash: var(--success-soft) }

h2 { display: flex; align-items: center; gap: 0.6rem; margin-inline: -1rem; padding: 0.875rem 1rem; background: var(--wash); color: var(--tone) }
h3 { margin-block: 0.25rem -0.25rem; font-size: 0.875rem }

.shortages { display: grid; gap: 0.75rem; max-height: max(7rem, 28dvh); overflow-y: auto }

/* A styled scrollbar is always drawn, which shows that there are more names. */
.shortages::-webkit-scrollbar { width: 0.5rem }
.shortages::-webkit-scrollbar-thumb { border-radius: 0.25rem; background: var(--input) }

.unsuited p { position: sticky; bottom: 0; background: var(--card) }

.pill {
  position: sticky;
  bottom: 0.75rem;
  justify-self: center;
  padding: 0.5rem 1rem;
  border: 1px solid;
  border-radius: 2rem;
  background: var(--wash, var(--card));
  box-shadow: 0 4px 12px rgb(0 0 0 / 0.2);
  color: var(--tone, inherit);
  font-weight: 600;
  text-decoration: none;
}

@media (width >= 62rem) {
  .pill { display: none }
}
