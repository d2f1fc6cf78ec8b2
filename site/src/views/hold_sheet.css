.summary p { display: flex; align-items: center; gap: 0.75rem }
.summary b { flex: none; min-width: 2rem; font-size: 1.625rem; line-height: 1; text-align: end }

h4 { font-family: var(--font-sans); font-size: 1.0625rem }
h5 { margin: 0.75rem 0 0; font-family: var(--font-sans); font-size: 0.875rem; break-after: avoid; overflow-wrap: anywhere }
.labels li { display: flex; align-items: baseline; gap: 0.5rem; padding-block: 0.4rem; border-bottom: 1px dotted var(--input); break-inside: avoid; overflow-wrap: anywhere }
.labels small { display: inline-block }

/* This is a box to tick with a pen. */
.labels li::before { content: ""; flex: none; width: 0.75rem; height: 0.75rem; border: 1px solid }

.marks { display: block }
