// The street from above, with the wall along the top. Its depth is squeezed to fit, which leaves
// straight sight lines straight.
import page { Rect }
import ../rules/lane { Lane }
import ../rules/obstacle { Obstacle }
import ../rules/sight { Block }
import ../state/hand
import ../state/obstacles
import ../state/plan
import ../state/scroll
import ./labels { text_width }

const height = 176.0
const wall_y = 7.0
const name_height = 14.0

// Pixels to the centimeter, out from the wall.
pub live squeeze = (height - wall_y) / F64(plan.street.depth())

pub fn y(distance: Int) -> F64 { wall_y + F64(distance) * @squeeze }

// `children` are drawn over the obstacles, and the lanes' names keep clear of their `traveler`.
pub view StreetMap(traveler: Rect?, children: view()) {
  live frame = scroll.frame

  <p class="caption">
    <strong>"From above"</strong>
    ", with where each lane has the panel"
    <span class="key is-whole">"wholly in view"</span>
    <span class="key is-hidden">"partly or fully hidden"</span>
  </p>
  <svg
    class="map"
    viewBox="0 0 {@frame.width} {height}"
    height={height}
    role="group"
    aria-label="The street from above"
  >
    for i, lane in plan.street.lanes key i { <Strip lane={lane}/> }
    <rect class="plinth" x={@frame.x(0)} width={@frame.pixels(plan.wall.length)} height={wall_y}/>
    for id, door in plan.wall.doors key id {
      <rect
        class="door"
        x={@frame.x(door.left)}
        width={@frame.pixels(door.right - door.left)}
        height={wall_y}
      />
    }
    for id, panel in plan.wall.panels key id {
      <rect
        class="ground-{panel.design.picture.name}"
        x={@frame.x(panel.patch.left)}
        width={@frame.pixels(panel.patch.width())}
        height={wall_y}
      />
    }
    for i, obstacle in plan.street.obstacles key i {
      if @frame.shows(obstacle.left, obstacle.body().right) {
        <Footprint index={i} obstacle={obstacle}/>
      }
    }
    children()
    for i, lane in plan.street.lanes key i { <LaneName lane={lane} traveler={traveler}/> }
  </svg>
}

// A name makes way by going to the map's other end. If it's too long for that, it steps over the
// traveler, or else under.
view LaneName(lane: Lane, traveler: Rect?) {
  name = "{lane.title()} {lane.headings().map(heading => heading.arrow).join(" ")}"
  usual = Rect {
    x: 10.0,
    y: y(lane.track().distance) - 17.0,
    width: text_width(name),
    height: name_height,
  }

  far_end = Rect { ..usual, x: scroll.frame.width - 10.0 - usual.width }
  (is_at_end, top) = match traveler {
    some(disc) if disc.overlaps(usual) => if not disc.overlaps(far_end) {
      (true, usual.y)
    } else if disc.y >= name_height {
      (false, disc.y - name_height)
    } else {
      (false, disc.y + disc.height)
    }
    else => (false, usual.y)
  }

  <text
    class="lane-name"
    class.at-end={is_at_end}
    x={if is_at_end { far_end.x + far_end.width } else { usual.x }}
    y={top + 11.0}
  >
    {name}
  </text>
}

view Strip(lane: Lane) {
  middle = y(lane.track().distance)

  <g class="lane mode-{lane.mode.name}">
    <rect y={y(lane.near)} width="100%" height={y(lane.far()) - y(lane.near)}/>
    <line x2="100%" y1={middle} y2={middle} stroke-dashoffset={-scroll.frame.x(0)}/>
  </g>
}

view Footprint(index: Size, obstacle: Obstacle) {
  <g
    class="footprint kind-{obstacle.kind.name}"
    class.chosen={obstacles.chosen_index == index}
    on.pointerdown={hand.aim(:obstacle(index, obstacle, @squeeze))}
  >
    <Outline class="reach" block={obstacle.body()}/>
    <Outline class="body" block={obstacle.body()} rx={if obstacle.kind == :tree { 12 } else { 2 }}/>
    if obstacle.kind == :tree { <Outline class="trunk" block={obstacle.trunk()}/> }
  </g>
}

view Outline(block: Block, ...rect) {
  <rect
    x={scroll.frame.x(block.left)}
    width={scroll.frame.pixels(block.right - block.left)}
    y={y(block.near)}
    height={y(block.far) - y(block.near)}
    ...
  />
}
