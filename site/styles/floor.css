/* The factory floor. Inside the drawing, a "px" is a millimeter. */
.floor-frame { position: relative; height: clamp(28rem, 100vh - 20rem, 52rem); background: var(--floor) }
#floor { display: block; width: 100%; height: 100%; touch-action: none; user-select: none; cursor: move; outline: none }
#floor:focus-visible { outline: 2px solid var(--chosen); outline-offset: -2px }
#floor text { text-anchor: middle; dominant-baseline: central; text-rendering: geometricPrecision }
.grid-line { fill: none; stroke: var(--floor-line); stroke-width: 18 }

.bare-floor { position: absolute; inset: 1rem; display: grid; place-content: center; text-align: center; pointer-events: none }
.bare-floor b { font-size: 1.2rem }
.dropping .floor-frame { background: var(--selected) }

.notices { position: absolute; inset: auto 8.5rem 0.6rem 5.5rem; display: flex; flex-wrap: wrap; gap: 0.3rem; pointer-events: none }
.notices p { max-width: 100%; height: auto; margin: 0; padding: 0.2rem 0.6rem; box-shadow: inset 0 0 0 1px; white-space: normal }

.scale-bar {
  position: absolute;
  inset: auto auto 0.75rem 0.75rem;
  margin: 0;
  border-bottom: 2px solid;
  color: var(--muted-foreground);
  font-size: 0.7rem;
  text-align: center;
  white-space: nowrap;
  pointer-events: none;
}

.piece { --edge: var(--steel); cursor: grab; outline: none }
.piece path { fill: none }
.piece .grip { stroke: transparent }
.piece .frame { stroke: var(--edge) }
.piece .lane { stroke: var(--lane) }
.piece .seam { stroke: var(--muted-foreground); stroke-width: 22; pointer-events: none }
.piece .deck { fill: var(--deck); stroke: var(--edge); stroke-width: 90; paint-order: stroke }
.piece .housing { fill: var(--housing) }
.piece .lamp { fill: #fff }
.piece.running .lamp { fill: #4be0c6 }
.piece .conveyor-name { fill: var(--muted-foreground); font-size: 170px }
.piece .machine-name { fill: #fff; font-weight: 600 }
.piece .machine-status { fill: #fff; font-size: 190px }
.piece:not(.running) .housing { fill: color-mix(in srgb, var(--tone) 78%, #000) }
.piece.loose > g { opacity: 0.55 }
.piece.loose .frame, .piece.loose .deck { stroke-dasharray: 150 60 }
.piece.colliding { --edge: var(--blocked) }
.piece.too-narrow { --edge: var(--stopped) }
.piece:where(.too-narrow, .colliding) .housing { stroke: var(--edge); stroke-width: 70 }
.piece[aria-pressed="true"], .piece:focus-visible { --edge: var(--chosen) }
.piece:is([aria-pressed="true"], :focus-visible) .housing { stroke: var(--chosen); stroke-width: 80 }
.piece:is([aria-pressed="true"], :hover) .grip { stroke: color-mix(in srgb, var(--chosen) 20%, transparent) }

.open-end { pointer-events: none; stroke-width: 30; stroke-linecap: round; stroke-linejoin: round }
.open-end path { fill: none }
.open-end.inlet { fill: var(--card); stroke: var(--chosen) }
.open-end.outlet { fill: var(--chosen); stroke: var(--card) }

.bottles path { stroke: var(--tone); stroke-linecap: round; pointer-events: none }

.route-label { pointer-events: none; font-size: 205px; font-weight: 600 }
.route-label rect { fill: var(--card); stroke: var(--steel); stroke-width: 14 }
.route-label text { fill: var(--foreground) }
.route-label.flagged rect { fill: var(--destructive-soft); stroke: var(--stopped) }
.route-label.flagged text { fill: var(--destructive) }

@media (width < 40rem) {
  .floor-frame { height: 20rem }
  .notices { inset: 0.4rem 0.4rem auto }
}
