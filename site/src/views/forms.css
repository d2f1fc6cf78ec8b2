.form-dialog { width: 35rem }
h2 { margin-bottom: 1rem }
footer { justify-content: end }
.remove { margin-inline-end: auto }

.needs { display: flex; flex-flow: row wrap; gap: 0.375rem; margin: 0 }
.needs label { gap: 0.4rem; margin: 0; padding: 0.3rem 0.7rem 0.3rem 0.55rem; border: 1px solid var(--border); border-radius: 2rem; background: var(--card); cursor: pointer }
.needs label:has(:checked) { border-color: var(--ring); background: var(--selected) }
