/* The bars above and below the floor. */
.catalog { display: flex; flex-wrap: wrap; align-items: center; gap: 0.35rem; padding: 0.5rem 0.6rem; border-bottom: 1px solid var(--border) }
.catalog > button { cursor: grab; touch-action: none }

/* Its words change as a piece is pressed, and mustn't move the floor from under the pointer. */
.catalog > span {
  flex: 1 1 6rem;
  overflow: hidden;
  font-size: 0.8rem;
  text-align: end;
  text-overflow: ellipsis;
  white-space: nowrap;
}

.catalog svg {
  width: 1.3rem;
  height: 1.3rem;
  fill: none;
  stroke: var(--primary-text);
  stroke-width: 1.7;
  stroke-linecap: round;
  stroke-linejoin: round;
}

.inspector {
  display: flex;
  flex-wrap: wrap;
  align-items: center;
  gap: 0.4rem 0.7rem;
  min-height: 5.6rem;
  margin: 0;
  padding: 0.45rem 0.9rem;
  border-top: 1px solid var(--border);
}

.inspector.hint { color: var(--muted-foreground) }
.inspector .about { margin-inline-end: auto }
.inspector .tools { margin-inline-start: -0.5rem }
.inspector h2 { margin: 0; font-size: 1rem }
.inspector > button { margin-top: 0.15rem }
.inspector label { gap: 0.1rem; color: var(--muted-foreground); font-size: 0.78rem }
.inspector > .field { width: 5.8rem }
.inspector > .field.roomy { flex: 1 1 7rem; max-width: 11rem }
.inspector > .field.rated { width: 9.5rem }
.inspector .field input { width: 100%; color: var(--foreground) }
.inspector input:invalid { border-color: var(--destructive) }
.inspector > .on-site { display: grid; grid-template: auto 2rem / auto; place-items: center; margin-bottom: 1.1rem }
