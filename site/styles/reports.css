/* The tables under the floor. */
.reports { grid-column: 1 / -1; padding: 0.3rem 0.9rem 0.9rem }
.reports [role="tablist"] { flex-wrap: wrap; row-gap: 0 }
.reports .badge { white-space: normal }
.reports tr:has(.chosen) { --row-background: var(--selected) }

.lead { display: flex; flex-wrap: wrap; align-items: center; gap: 0.5rem; min-height: 2rem; margin: 0.75rem 0 0.5rem; color: var(--muted-foreground) }
.lead p { flex: 1 1 18rem; margin: 0 }
.lead .field { width: 9.5rem; font-size: 0.85rem }
.lead .field input { width: 100%; color: var(--foreground) }

tr:has(.comparison) > .wrap { min-width: 6rem }
.comparison { display: grid; padding-inline-start: 0.6rem; border-inline-start: 3px solid var(--tone); text-align: start }
.comparison small, .comparison.alone { color: var(--muted-foreground) }

.pair { display: grid; grid-template-columns: 1fr 1fr; align-items: start; gap: 0.75rem }
.pair input { width: 100% }
