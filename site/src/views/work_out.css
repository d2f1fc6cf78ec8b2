footer { justify-content: end }
.answer { overflow-wrap: anywhere }
.answer :global(:is(th, td):first-child) { padding-inline-start: 0 }
.answer :global(:is(th, td):last-child) { padding-inline-end: 0 }
