@import "stet/look";

@palette { color: #b4530f; gray: warm; buttons: ink }

:root {
  --radius: 10px;
  --font-heading: "Iowan Old Style", Charter, Georgia, "Liberation Serif", serif;
  --tablecloth: #f6f1e7;
  --steel: #b4b9be;
  --steel-floor: linear-gradient(150deg, #e2e5e8, #f7f8f9);
}

@media screen and (prefers-color-scheme: dark) {
  :root {
    --tablecloth: #110f0e;
    --steel: #5d6267;
    --steel-floor: linear-gradient(150deg, #2b2e31, #3b3f43);
  }
}

body { background: var(--tablecloth) }
h2, h3, h4, p { margin: 0 }
h2 { font-family: var(--font-heading); font-size: 1.5rem }
h3 { font-family: var(--font-sans); font-size: 1rem; overflow-wrap: anywhere }

/* Each group has a color, which its people and their portions share. Red is kept for the hungry. */
.group-0 { --group: #3b7fd1 }
.group-1 { --group: #e09a1b }
.group-2 { --group: #3f9b52 }
.group-3 { --group: #d873b0 }
.group-4 { --group: #7758c9 }
.group-5 { --group: #1ba6a6 }
.group-6 { --group: #9a6a45 }
.group-7 { --group: #97a525 }

.column { display: grid; grid-template-columns: minmax(0, 1fr); gap: 0.75rem; align-content: start }
.column > header { display: flex; align-items: center; justify-content: space-between; gap: 0.75rem; min-height: 2.25rem }
.column > header button { border: 1px solid var(--border); background: var(--card) }
.column > header button:hover { border-color: var(--input) }
.column > .empty { border: 1px dashed var(--input); border-radius: var(--radius) }

.tile {
  display: grid;
  grid-template-columns: minmax(0, 1fr);
  gap: 0.625rem;
  padding: 0.875rem 1rem;
  border: 1px solid var(--border);
  border-radius: var(--radius);
  background: var(--card);
  box-shadow: 0 1px 2px rgb(60 40 10 / 0.06);
  overflow-wrap: anywhere;
}

.bare { margin: 0; padding: 0; list-style: none }
.bare > li { margin: 0 }

.fields { display: grid; grid-template-columns: repeat(auto-fit, minmax(8rem, 1fr)); gap: 0.75rem; align-items: start }
.fields label { margin: 0 }

@media print {
  :root { color-scheme: light }
  body { background: none }
  .screen-only { display: none !important }
}
