/* The panel in which a stop is tried out. */
.running { --tone: var(--running) }
.stopped { --tone: var(--stopped) }
.blocked { --tone: var(--blocked) }
.starved { --tone: var(--starved) }
.both_sides { --tone: repeating-linear-gradient(135deg, var(--blocked) 0 4px, var(--starved) 4px 8px) }
.alone { --tone: var(--steel) }

.trial { display: flex; flex-direction: column; gap: 0.6rem; padding: 0.9rem }
.stop-fields { display: grid; grid-template-columns: minmax(0, 1fr) 7rem; gap: 0.6rem }
.stop-fields :is(input, select) { width: 100% }
.typical-stops { display: flex; flex-wrap: wrap; gap: 0.35rem }
.typical-stops button { border-radius: 1rem }
.typical-stops [aria-pressed="true"] { background: var(--selected); color: var(--primary-text); box-shadow: inset 0 0 0 1px }

.cost { --tone: var(--muted-foreground) }

.verdict, .cost {
  display: grid;
  grid-template-columns: auto minmax(0, 1fr);
  gap: 0.5rem;
  padding: 0.6rem 0.7rem;
  border-radius: 0.6rem;
  background: color-mix(in srgb, var(--tone) 12%, var(--card));
  overflow-wrap: anywhere;
}

:is(.verdict, .cost) > svg { width: 1.3rem; height: 1.3rem; color: var(--tone) }
:is(.verdict, .cost) h2 { margin: 0; font-size: 1rem; line-height: 1.3rem }
:is(.verdict, .cost) p { margin: 0.1rem 0 0; font-size: 0.82rem }

/* An offer that has changed is scrolled clear of the toast that says so. */
.verdict { scroll-margin-bottom: 6rem }

.remedy {
  height: auto;
  margin: 0.4rem 0 0 -1.8rem;
  padding-block: 0.3rem;
  background: var(--card);
  box-shadow: inset 0 0 0 1px color-mix(in srgb, var(--tone) 55%, transparent);
  text-align: start;
  white-space: normal;
}

.remedy:hover { box-shadow: inset 0 0 0 2px var(--tone) }

.timeline { display: grid; gap: 0.6rem; margin-top: 0.2rem; font-size: 0.8rem }
.timeline :is(ol, ul) { margin: 0; padding: 0; list-style: none }
.timeline ol { display: grid; gap: 0.45rem; max-height: 17rem; overflow: hidden auto }
.timeline ol li { display: flex; flex-wrap: wrap; justify-content: space-between; gap: 0.1rem 0.5rem; margin: 0 }
.timeline ol span { color: var(--muted-foreground); font-variant-numeric: tabular-nums }

.track {
  position: relative;
  width: 100%;
  height: 0.7rem;
  overflow: hidden;
  border-radius: 0.2rem;
  background: color-mix(in srgb, var(--running) 35%, var(--card));
}

.halt { position: absolute; inset-block: 0; min-width: 1px; background: var(--tone) }
.now { position: absolute; inset-block: 0; width: 2px; margin-left: -2px; background: var(--foreground) }

.player { display: grid; grid-template-columns: 5.6rem minmax(0, 1fr) 2.9rem; align-items: center; gap: 0.6rem }
.player input { width: 100% }
.player span { font-weight: 600; font-variant-numeric: tabular-nums; text-align: end }

.legend { display: flex; flex-wrap: wrap; justify-content: space-between; color: var(--muted-foreground) }
.legend li { display: flex; align-items: center; gap: 0.3rem; margin: 0 }
.legend li::before { content: ""; width: 0.6rem; height: 0.6rem; border-radius: 0.15rem; background: var(--tone) }
.legend .running::before { opacity: 0.4 }
