/* The page's frame: its heading, and where the stage and the forms go. */
html, body { background: var(--paper) }

.app { max-width: 120rem; margin-inline: auto; padding: 0 1.25rem 2rem }

.masthead { display: flex; flex-wrap: wrap; align-items: center; gap: 0.3rem 1rem; padding-block: 0.7rem }
.masthead hgroup { display: flex; flex: 1 1 19rem; flex-wrap: wrap; align-items: baseline; gap: 0 0.9rem; min-width: 0 }
.masthead h1 { margin: 0; color: var(--primary-text); font-size: 1.45rem }
.masthead p { margin: 0; color: var(--muted-foreground); overflow-wrap: anywhere }

.masthead .row { --gap: 0.2rem }
.replaced { height: auto; white-space: normal; overflow-wrap: anywhere }
.app > .alert { margin-bottom: 1rem }

.help { width: min(40rem, 100% - 2rem); max-width: none }
.help h2 { outline: none }
.help li + li { margin-top: 0.4rem }

.app > main {
  display: grid;
  grid-template: "stage desk" auto "ride desk" auto "results desk" 1fr / minmax(0, 1fr) 24rem;
  align-items: start;
  gap: 1rem;
}

.stage { grid-area: stage }
.ride { grid-area: ride }
.results { grid-area: results; min-width: 0 }
.desk { grid-area: desk }

.desk, .ride, .results { padding: 1rem; border: 1px solid var(--border); border-radius: 12px; background: var(--card) }

/* The figures stay in sight while the tables scroll by. */
@media screen and (width >= 62rem) {
  .desk { position: sticky; top: 0.75rem; max-height: calc(100dvh - 1.5rem); overflow: hidden auto }
}

.readout { display: none; margin: 0 0 0.4rem }
.readout strong { color: var(--primary-text); font: 700 1.15rem var(--font-heading) }

/* It has its own row, or a change of figures could wrap it and move the wall under a drag. */
.readout span { display: block }

@media (width < 62rem) {
  .readout { display: block }
  .app { padding-inline: 0.6rem }
  .app > main { grid-template: "stage" "desk" "ride" "results" / minmax(0, 1fr) }
}
