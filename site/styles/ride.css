/* Going past the panel with one traveler. */
.ride .controls { display: grid; align-content: space-between; gap: 0.6rem; min-width: 0 }
.ride :is(h2, p) { margin: 0 }
.ride select { width: auto; max-width: 11rem }

.glimpse { font-size: 1.05rem; font-weight: 600 }
.glimpse::before { content: ""; display: inline-block; width: 0.7em; height: 0.7em; margin-inline-end: 0.5em; border-radius: 50%; background: var(--glimpse) }

.timeline { display: grid; gap: 0.15rem }
.timeline svg { width: calc(100% - 16px); height: 14px; margin-inline: 8px; border-radius: 4px; background: var(--accent) }
.timeline rect { fill: var(--glimpse) }
.timeline .reversed { scale: -1 1 }
.timeline input { width: 100%; margin: 0 }

.stopwatch { color: var(--muted-foreground) }
.stopwatch strong { color: var(--foreground); font-variant-numeric: tabular-nums }
