@import "stet/look";
@import "./styles/frame.css";
@import "./styles/stage.css";
@import "./styles/desk.css";
@import "./styles/ride.css";

@palette { color: #d01c6b; gray: warm }

:root {
  --font-heading: "Rockwell", "Roboto Slab", Georgia, "DejaVu Serif", serif;
  --paper: light-dark(#faf4ea, #120f10);
  --sky: light-dark(#bfe3f0, #1b2547);
  --horizon: light-dark(#fdf1d8, #5a3a55);
  --plaster: light-dark(#f6e7cd, #b8a58c);
  --brick: light-dark(#b9573a, #83402d);
  --door: #38505c;
  --pavement: light-dark(#e6ddd0, #453f3e);
  --asphalt: light-dark(#cfcac6, #2e2c30);
}

/* Each kind of traveler, obstacle and picture has one color wherever it's drawn. */
.mode-walk { --mode: light-dark(#0f8f98, #35b9c2) }
.mode-bike { --mode: light-dark(#5c9a22, #8bc653) }
.mode-bus { --mode: light-dark(#e2711a, #f29445) }
.mode-car { --mode: light-dark(#6b5bd0, #9b8ff0) }

.is-whole { --glimpse: light-dark(#17924b, #43c87c) }
.is-hidden { --glimpse: light-dark(#d8352c, #f2655c) }
.is-out { --glimpse: light-dark(#7d7570, #a39b96) }

.kind-tree { --kind: #4c9150 }
.kind-kiosk { --kind: #e38a1e }
.kind-truck { --kind: #64748f }
.kind-car { --kind: #8f7bb3 }
.kind-pole { --kind: #6d6259 }

.ground-face { fill: #0d7f86 }
.ground-sun { fill: #22338b }
.ground-maize { fill: #b5311f }
.ground-skull { fill: #5b2482 }
.ground-jaguar { fill: #16603a }
.ground-plain { fill: #c81a66 }

svg.painting text {
  fill: #fff4dc;
  font-family: "Arial Narrow", "Liberation Sans Narrow", "Roboto Condensed", sans-serif;
  font-weight: 700;
  text-anchor: middle;
}
