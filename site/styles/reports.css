/* The tables under the floor. */
.reports { --background: var(--card); grid-column: 1 / -1; padding: 0.3rem 0.9rem 0.9rem }
.reports .badge { white-space: normal }
.reports tr:has(.chosen) { --row-background: var(--selected) }

.lead { margin: 0.75rem 0 0.5rem; color: var(--muted-foreground) }
