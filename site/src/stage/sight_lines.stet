// What's drawn over the map: where each pass has the whole panel in view, and one traveler's sight.
import page { Rect }
import ../ride/glimpses { tone }
import ../rules/lane { Pass }
import ../rules/span { Span }
import ../rules/trip { Trip }
import ../rules/viewing { clear_runs }
import ../state/cursors
import ../state/journey
import ../state/plan
import ../state/scroll
import ./map

// The fan of sight lines is cast to this many points across the panel.
const rays = 7

const radius = 9.0

// The pixels of the map that the traveler takes up, with their white rim.
pub live traveler = journey.current.map(followed => Rect {
  x: scroll.frame.x(followed.position(journey.progress)) - radius - 1.0,
  y: map.y(followed.pass.track.distance) - radius - 1.0,
  width: 2.0 * radius + 2.0,
  height: 2.0 * radius + 2.0,
})

pub view SightLines() {
  <g class="sight-lines">
    for i, pass in plan.scene.passes key i { <Way pass={pass}/> }
    if journey.current is some(followed) { <Fan followed={followed}/> }
  </g>
}

// The two directions of a lane are drawn a little apart, with each keeping to its right.
view Way(pass: Pass) {
  live runs = clear_runs(pass, cursors.patch, plan.scene.obstacles)

  aside = match (plan.lane_of(pass).flow, pass.heading) {
    (:both, :right) => 3.0
    (:both, :left) => -3.0
    else => 0.0
  }

  <g class="way" transform="translate(0 {map.y(pass.track.distance) + aside})">
    <Stretch class="is-hidden" stretch={pass.window(cursors.patch)}/>
    for i, run in @runs key i { <Stretch class="is-whole" stretch={run}/> }
  </g>
}

view Stretch(stretch: Span, ...rect) {
  <rect
    x={scroll.frame.x(stretch.from)}
    width={scroll.frame.pixels(stretch.size())}
    y="-1.5"
    height="3"
    ...
  />
}

view Fan(followed: Trip) {
  live at = followed.position(journey.progress)

  (frame, patch) = (scroll.frame, followed.patch)
  (x, y) = (frame.x(@at), map.y(followed.pass.track.distance))

  <g class="fan {tone(followed.glimpse(@at, plan.scene.obstacles))}">
    <polygon points="{x},{y} {frame.x(patch.left)},{map.y(0)} {frame.x(patch.right)},{map.y(0)}"/>
    for ray in 0..rays {
      <line
        x1={x}
        y1={y}
        x2={frame.x(patch.left + patch.width() * ray / (rays - 1))}
        y2={map.y(0)}
      />
    }
    <circle cx={x} cy={y} r={radius}/>
    <text x={x} y={y + 4.0}>{followed.pass.heading.arrow}</text>
  </g>
}
