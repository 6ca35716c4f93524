/* The drawings that are panned and zoomed together. */
.stage {
  position: relative;
  overflow: clip;
  border: 1px solid var(--border);
  border-radius: 12px;
  background: var(--card);
  user-select: none;
}

.overview, .elevation, .ruler, .chart, .map { display: block; width: 100% }
.stage text { fill: var(--muted-foreground); font-size: 11px }

.overview { cursor: pointer; touch-action: pan-y; outline-offset: -2px }
.overview .window { fill: color-mix(in srgb, var(--primary) 8%, transparent); stroke: var(--primary); stroke-width: 2 }

.scroll { position: relative; cursor: grab; touch-action: pan-y }

/* The zoom buttons go in the bottom corner of this, which puts them in the sky. */
.zoom { position: absolute; top: 44px; right: 0; width: 10rem; height: 3.1rem; pointer-events: none }
.zoom > * { pointer-events: auto }

.hint { position: absolute; top: 52px; left: 10px; max-width: calc(100% - 10rem); margin: 0; padding: 0.2rem 0.7rem; border-radius: 0.9rem; background: color-mix(in srgb, var(--card) 88%, transparent); font-size: 12px; pointer-events: none }

.elevation { background: linear-gradient(var(--sky), var(--horizon)) }
.plaster { fill: var(--plaster) }
.elevation .plaster { stroke: var(--brick) }
.plinth, .coping { fill: var(--brick) }
.door { fill: var(--door) }
.pavement { fill: #8d8279 }

.silhouette { fill: var(--kind); fill-opacity: 0.62; fill-rule: evenodd; pointer-events: none }
.silhouette path { stroke: var(--kind); stroke-width: 1.25; stroke-linejoin: round; vector-effect: non-scaling-stroke }
.trunk { fill: #6e4a2f; fill-opacity: 0.85 }

.ruler line { stroke: var(--input) }
.ruler text { text-anchor: middle }

.openness { fill: #e9a21f }

.caption { margin: 0; padding: 0.15rem 10px; color: var(--muted-foreground); font-size: 12px }
.caption strong { color: var(--foreground) }

.key::before { content: ""; display: inline-block; width: 1.4em; height: 4px; margin-inline: 0.9em 0.35em; background: var(--glimpse); vertical-align: middle }
.key.is-hidden::before { height: 1.5px }

.profile { fill: var(--mode) }
.profile .lost { opacity: 0.16 }
.profile .name, .profile .reading { fill: var(--foreground); font-weight: 600 }
.profile .name tspan { fill: var(--muted-foreground); font-weight: 400 }
.profile .reading { paint-order: stroke; stroke: var(--card); stroke-width: 6 }
.hairline { stroke: var(--foreground); stroke-dasharray: 2 2 }

.map { background: var(--asphalt) }
.lane rect { fill: var(--asphalt); stroke: var(--card); stroke-width: 1.5 }
.lane.mode-walk rect { fill: var(--pavement) }
.lane line { stroke: var(--mode); stroke-dasharray: 6 6; opacity: 0.6 }
.map .lane-name { fill: var(--foreground); opacity: 0.75; pointer-events: none }
.lane-name.at-end { text-anchor: end }

.footprint { fill: var(--kind); fill-opacity: 0.8; stroke: var(--kind); stroke-width: 1.5 }
.footprint .trunk { stroke: #6e4a2f }

.measured { position: relative }
.calipers { position: absolute; inset-block: 0; pointer-events: none; color: var(--primary-foreground); font-size: 11px; font-weight: 600 }
.handle { position: absolute; pointer-events: auto; touch-action: none; white-space: nowrap; line-height: 20px }

/* A cursor is a thin line in a wider strip that's easy to catch, mostly outside the panel. */
.grip-left, .grip-right { inset-block: 0; width: 14px; cursor: ew-resize }
.grip-left { right: calc(100% - 4px) }
.grip-right { left: calc(100% - 4px) }
.cursor-line { fill: var(--primary); pointer-events: none }
.handle span { position: absolute; top: 179px; padding-inline: 7px; background: var(--primary) }
.grip-left span { right: 4px; border-radius: 10px 0 0 10px }
.grip-right span { left: 4px; border-radius: 0 10px 10px 0 }

/* A ring round the whole strip would cross the chart's text, so the focus shows on the label. */
.grip-left:focus-visible, .grip-right:focus-visible { outline: none }
.handle:focus-visible span { outline: 2px solid var(--foreground) }

.grip-both { top: 179px; inset-inline: 0; height: 20px; background: var(--selected); color: var(--primary-text); text-align: center; cursor: move }

.panel { cursor: pointer }
.panel:hover { filter: brightness(1.12) }
.panel.left-behind { opacity: 0.3 }
.tried { cursor: move }
.tried.unplaced { opacity: 0.85 }
.tried.unplaced > rect { stroke: var(--foreground); stroke-width: 1.5; stroke-dasharray: 5 4 }

/* Chromium ignores `touch-action` on a shape that's inline. */
.box, .footprint { display: block; cursor: move; touch-action: none }
.box { fill: transparent; stroke: #fff4dc; stroke-width: 1.5; stroke-dasharray: 4 2; filter: drop-shadow(0 0 1px black) }

.suggested, .number { cursor: pointer }
.suggested rect { fill: #1a8a4a; fill-opacity: 0.1; stroke: #1a8a4a; stroke-width: 1.5; stroke-dasharray: 5 4 }
.suggested:hover rect { fill-opacity: 0.25 }
.number rect { fill: #177a42 }
.number text { fill: white; font-size: 12px; font-weight: 700; text-anchor: middle }
.footprint .reach { fill: none; stroke: transparent; stroke-width: 14 }
.footprint.chosen .body { stroke: var(--foreground); stroke-width: 2.5 }

.sight-lines { pointer-events: none }
.way rect { fill: var(--glimpse) }
.way .is-hidden { scale: 1 0.5 }
.way .is-whole { scale: 1 1.4 }
.fan { fill: var(--glimpse) }
.fan polygon { opacity: 0.16 }
.fan line { stroke: var(--glimpse); opacity: 0.7 }
.fan circle { stroke: white; stroke-width: 1.5 }
.fan text { fill: white; font-size: 13px; font-weight: 700; text-anchor: middle }
