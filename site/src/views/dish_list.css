.dish > header { display: flex; align-items: start; gap: 0.5rem }
.dish > header > button { flex: none }
.title { flex: 1; min-width: 0 }
.marks { display: flex; flex-wrap: wrap; gap: 0.25rem; margin-top: -0.25rem }

.stepper { display: flex; flex: none; gap: 0.25rem }
.stepper input { width: 2.75rem; min-height: 0; height: auto; padding: 0; font-weight: 600; text-align: center }

/* One dish's trays change the legends above it. With room for a second line, that seldom moves its stepper from under the pointer. */
.dish :global(.legend) { align-content: start; min-height: calc(2lh + 0.125rem) }
