/* The figures and forms beside the stage. */
.desk { display: grid; grid-template-columns: minmax(0, 1fr); gap: 0.9rem }
.desk .stack { --gap: 0.75rem }

.summary h2 { display: flex; align-items: baseline; justify-content: space-between; gap: 0.75rem; margin: 0; font-size: 1.15rem; overflow-wrap: anywhere }
.summary h2 small { flex: none; color: var(--muted-foreground); font: 0.85rem var(--font-sans) }

.figures { display: grid; grid-template-columns: 1fr 1fr; gap: 0.6rem; margin: 0.6rem 0 0 }
.figures > div { display: block; padding: 0.6rem 0.75rem; border-radius: 8px; background: var(--paper) }
.figures dt, .figures dd { margin: 0; color: var(--muted-foreground); font-size: 0.78rem }
.figures dt + dd { color: var(--primary-text); font: 700 1.9rem / 1.2 var(--font-heading) }
.figures > .picture-time { display: flex; grid-column: 1 / -1; align-items: baseline; justify-content: space-between; padding-block: 0.25rem }
.figures .picture-time dd { font-size: 1.3rem }

.fields { display: grid; grid-template-columns: repeat(2, minmax(0, 1fr)); align-items: start; gap: 0.6rem }
.fields.four { grid-template-columns: repeat(4, minmax(0, 1fr)); gap: 0.4rem }
.fields input, .fields select { width: 100%; min-width: 0 }
.fields .input { white-space: nowrap }
.fields .input input { padding-inline-end: 0 }
.fields.design { grid-template-columns: minmax(0, 1.15fr) minmax(0, 1fr) max-content; gap: 0.4rem }

@media (width < 24rem) {
  .fields.four { grid-template-columns: repeat(2, minmax(0, 1fr)) }
  .fields.design { grid-template-columns: minmax(0, 1fr) max-content }
  .fields.design > :first-child { grid-column: 1 / -1 }
}

.placers { --gap: 0.3rem }
.standing { overflow: hidden; color: var(--muted-foreground); font-size: 0.85rem; text-overflow: ellipsis; white-space: nowrap }
.standing.danger { color: var(--destructive); font-weight: 600 }
.desk small.warning { color: var(--warning); font-weight: 600 }

.boxes { display: grid; gap: 0.4rem; padding-top: 0.75rem; border-top: 1px solid var(--border) }
.boxes small { color: var(--muted-foreground) }
.boxes fieldset { gap: 0.45rem }
.boxes legend { margin-bottom: 0.2rem }
.offer { display: grid; align-items: center; min-height: 2rem; outline: none }
.offer button { height: auto; min-height: 2rem; white-space: normal }

.nearby { display: grid; gap: 0.5rem; padding-top: 0.75rem; border-top: 1px solid var(--border); outline: none }
.nearby header { display: flex; align-items: center; justify-content: space-between }
.nearby :is(h3, p) { margin: 0 }
.nearby select { width: auto }
.nearby ol { display: grid; gap: 0.55rem; margin: 0; padding: 0 }
.nearby li { display: grid; grid-template-columns: auto 1fr auto; align-items: center; gap: 0.6rem; margin: 0 }
.nearby small { display: block; color: var(--muted-foreground) }
.nearby small span { white-space: nowrap }
.rank { width: 1.4rem; border-radius: 50%; background: #177a42; color: white; font-size: 12px; font-weight: 700; line-height: 1.4rem; text-align: center }

/* Six even columns would cut the headings and the longest verdict short. */
.results table { --row-background: var(--card); table-layout: auto; min-width: 0 }
.results :is(th, th *, .status) { white-space: normal; overflow-wrap: normal }
.results th button { height: auto }

@media (width >= 48rem) {
  .results td:first-child { max-width: 16vw }
  .results :is(th, td) { padding-inline: 0.15rem }
  .travelers :is(th, td):last-child { padding-inline-start: 1rem }
  .panels .link { min-width: 5rem; justify-content: start; overflow-wrap: anywhere }
  .panels td + td { padding-inline-start: 0.4rem }
  .panels td:last-child { padding-inline-end: 0.3rem }
}

.panels .chosen { color: var(--primary-text); font-weight: 600 }

.results h2:not(:first-child) { margin-top: 1.5rem }

.fields.three { grid-template-columns: repeat(3, minmax(0, 1fr)); gap: 0.5rem 0.4rem }
.desk fieldset { min-width: 0 }
.desk p { margin: 0 }
.adders { --gap: 0.25rem }
.adders button { flex: 1 0 auto; gap: 0.15rem; padding-inline: 0.3rem }
.adders svg { color: var(--kind, var(--mode)); stroke-width: 3 }
.desk .obstacle-list { max-height: 17rem; margin-inline: 0 }
.obstacle-list table { --row-background: var(--card) }
.obstacle-list :is(th, td):last-child { padding-inline-end: 0.6rem }
.desk legend { font-weight: 600 }
.obstacle-list [aria-pressed="true"] { font-weight: 700 }

.lane-card { border: 1px solid var(--border); border-inline-start: 4px solid var(--mode); border-radius: 8px }
.lane-card > button { display: flex; align-items: center; gap: 0.5rem; width: 100%; padding: 0.55rem 0.7rem }
.lane-card > button small { margin-inline-start: auto; color: var(--muted-foreground) }
.lane-card > .stack { padding: 0.2rem 0.7rem 0.7rem }
.desk p.muted { font-size: 0.82rem }

.desk .stack > h3 { margin: 0.4rem 0 0 }
.door-row { display: grid; grid-template-columns: minmax(0, 1fr) minmax(0, 1fr) auto; align-items: start; gap: 0.6rem }
.door-row input { width: 100%; min-width: 0 }
.door-row > button { margin-top: 1.65rem }

/* The first door's labels serve as headings for the rest. */
.door-row + .door-row { margin-top: -0.35rem }
.door-row + .door-row .label { display: none }
.door-row + .door-row > button { margin-top: 0 }
