/* Going past the panel with one traveler. */
.ride { display: grid; grid-template-columns: repeat(auto-fit, minmax(min(20rem, 100%), 1fr)); gap: 1rem }

.eye-view { position: relative; overflow: clip; isolation: isolate; border-radius: 8px; background: linear-gradient(var(--sky), var(--horizon)) }
.eye-view > svg { position: absolute; top: 0; left: 0; width: 100%; max-width: none; height: 100%; transform-origin: 0 0 }
.land, .road { fill: var(--asphalt) }
.road { stroke: var(--card) }
.road.mode-walk { fill: var(--pavement) }

.bark { --kind: #6e4a2f }
.solid { stroke: color-mix(in srgb, var(--kind), black 30%); stroke-linejoin: round; fill-opacity: 0.85 }
.side-front { fill: var(--kind) }
.side-end { fill: color-mix(in srgb, var(--kind), white 22%) }
.side-level { fill: color-mix(in srgb, var(--kind), black 20%) }

.ride .controls { display: grid; align-content: space-between; gap: 0.6rem; min-width: 0 }
.ride :is(h2, p) { margin: 0 }
.ride select { width: auto; max-width: 11rem }

.glimpse { font-size: 1.05rem; font-weight: 600 }
.glimpse::before { content: ""; display: inline-block; width: 0.7em; height: 0.7em; margin-inline-end: 0.5em; border-radius: 50%; background: var(--glimpse) }
.box-glimpse { min-height: 1lh }

.timeline { display: grid; gap: 0.15rem }
.timeline svg { width: calc(100% - 16px); height: 14px; margin-inline: 8px; border-radius: 4px; background: var(--accent) }
.timeline rect { fill: var(--glimpse) }
.timeline .is-hidden { transform: translateY(0.3px) scaleY(0.4) }
.timeline .reversed { scale: -1 1 }
.timeline input { width: 100%; margin: 0 }

.stopwatch { color: var(--muted-foreground) }
.stopwatch strong { color: var(--foreground); font-variant-numeric: tabular-nums }
