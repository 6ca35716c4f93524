// The street from above, with the wall along the top. Its depth is squeezed to fit, which leaves
// straight sight lines straight.
import ../rules/lane { Lane }
import ../rules/obstacle { Obstacle }
import ../rules/sight { Block }
import ../state/hand
import ../state/obstacles
import ../state/plan
import ../state/scroll

const height = 176.0
const wall_y = 7.0

// Pixels to the centimeter, out from the wall.
pub live squeeze = (height - wall_y) / F64(plan.street.depth())

pub fn y(distance: Int) -> F64 { wall_y + F64(distance) * @squeeze }

// `children` are drawn over the obstacles.
pub view StreetMap(children: view()) {
  live frame = scroll.frame

  <p class="caption">
    <strong>"From above"</strong>
    ", with where each lane has the panel"
    <span class="key is-whole">"wholly in view"</span>
    <span class="key is-hidden">"partly or fully hidden"</span>
  </p>
  <svg
    class="map"
    viewBox="0 0 {@frame.width} {height}"
    height={height}
    role="group"
    aria-label="The street from above"
  >
    for i, lane in plan.street.lanes key i { <Strip lane={lane}/> }
    <rect class="plinth" x={@frame.x(0)} width={@frame.pixels(plan.wall.length)} height={wall_y}/>
    for id, door in plan.wall.doors key id {
      <rect
        class="door"
        x={@frame.x(door.left)}
        width={@frame.pixels(door.right - door.left)}
        height={wall_y}
      />
    }
    for id, panel in plan.wall.panels key id {
      <rect
        class="ground-{panel.design.picture.name}"
        x={@frame.x(panel.patch.left)}
        width={@frame.pixels(panel.patch.width())}
        height={wall_y}
      />
    }
    for i, obstacle in plan.street.obstacles key i {
      if @frame.shows(obstacle.left, obstacle.body().right) {
        <Footprint index={i} obstacle={obstacle}/>
      }
    }
    children()
    for i, lane in plan.street.lanes key i {
      <text class="lane-name" x="10" y={y(lane.track().distance) - 6.0}>
        "{lane.title()} {lane.headings().map(heading => heading.arrow).join(" ")}"
      </text>
    }
  </svg>
}

view Strip(lane: Lane) {
  middle = y(lane.track().distance)

  <g class="lane mode-{lane.mode.name}">
    <rect y={y(lane.near)} width="100%" height={y(lane.far()) - y(lane.near)}/>
    <line x2="100%" y1={middle} y2={middle} stroke-dashoffset={-scroll.frame.x(0)}/>
  </g>
}

view Footprint(index: Size, obstacle: Obstacle) {
  <g
    class="footprint kind-{obstacle.kind.name}"
    class.chosen={obstacles.chosen_index == index}
    on.pointerdown={hand.aim(:obstacle(index, obstacle, @squeeze))}
  >
    <Outline class="reach" block={obstacle.body()}/>
    <Outline class="body" block={obstacle.body()} rx={if obstacle.kind == :tree { 12 } else { 2 }}/>
    if obstacle.kind == :tree { <Outline class="trunk" block={obstacle.trunk()}/> }
  </g>
}

view Outline(block: Block, ...rect) {
  <rect
    x={scroll.frame.x(block.left)}
    width={scroll.frame.pixels(block.right - block.left)}
    y={y(block.near)}
    height={y(block.far) - y(block.near)}
    ...
  />
}
