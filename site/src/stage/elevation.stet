// The wall as it's seen from the street, with the obstacles faintly in front of it.
import page { Rect }
import ../art/painting { Painting }
import ../entries
import ../rules/boxes { Part, box_for }
import ../rules/obstacle { Obstacle }
import ../rules/sight { Patch }
import ../rules/viewport { Frame }
import ../rules/wall { Panel, coping_height, door_height, plinth_height }
import ../state/advice
import ../state/cursors
import ../state/hand
import ../state/plan
import ../state/scroll
import ./badges { Badge }
import ./calipers { CursorLines }

pub const height = 176
const ground = 170.0

// Pixels to the centimeter, upward. It's the same as across until the wall would outgrow the
// picture.
pub live rise = min(scroll.frame.scale(), (ground - 26.0) / F64(plan.wall.height))

pub fn y(level: Int) -> F64 { ground - F64(level) * @rise }

fn box_of(patch: Patch) -> Rect {
  Rect {
    x: scroll.frame.x(patch.left),
    y: y(patch.top),
    width: scroll.frame.pixels(patch.width()),
    height: y(patch.bottom) - y(patch.top),
  }
}

// `covers` are the parts of the picture that the stage puts something over.
pub view Elevation(covers: List<Rect>) {
  live frame = scroll.frame
  live numbers = badges.arrange(
    advice.found.map(it => @frame.x(it.patch.middle())),
    y(cursors.patch.top) - 12.0,
    @frame.width,
    height,
    covers,
  )

  live lettered = plan.wall.panels.values()
    .filter(it => it.design.lettering.has_text())
    .map(it => box_of(it.patch))

  <svg
    class="elevation"
    viewBox="0 0 {@frame.width} {height}"
    height={height}
    role="group"
    aria-label="The wall"
  >
    <Upright class="plaster" left={0} right={plan.wall.length} bottom={0} top={plan.wall.height}/>
    <Upright class="plinth" left={0} right={plan.wall.length} bottom={0} top={plinth_height}/>
    <Upright
      class="coping"
      left={0}
      right={plan.wall.length}
      bottom={plan.wall.height - coping_height}
      top={plan.wall.height}
    />
    <rect class="pavement" y={ground} width={@frame.width} height={F64(height) - ground}/>
    for id, door in plan.wall.doors key id {
      <Upright class="door" left={door.left} right={door.right} bottom={0} top={door_height}/>
    }
    for i, suggestion in advice.found key i { <Suggested patch={suggestion.patch}/> }
    for id, panel in plan.wall.panels key id {
      is_under_cursors = cursors.is_placed and cursors.picked_id == id
      if @frame.shows(panel.patch.left, panel.patch.right) and not is_under_cursors {
        <Painted
          panel={panel}
          class="panel"
          class.left-behind={cursors.picked_id == id}
          on.pointerdown={hand.aim(:panel(id))}
        />
      }
    }
    <Painted
      panel={Panel { patch: cursors.patch, design: cursors.design }}
      class="tried"
      class.unplaced={not cursors.is_placed}
      on.pointerdown={hand.aim(:cursor(:both))}
    />
    for i, obstacle in plan.street.obstacles key i {
      if @frame.shows(obstacle.left, obstacle.body().right) {
        <Silhouette obstacle={obstacle} frame={@frame}/>
      }
    }
    <Boxes/>
    <CursorLines from={0} to={height} avoid={covers + @lettered + @numbers.map(it => it.box)}/>
    for i, badge in @numbers key i {
      <Number number={i + 1} badge={badge} patch={advice.found[i].patch}/>
    }
  </svg>
}

view Painted(panel: Panel, ...g) {
  box = box_of(panel.patch)

  <g transform="translate({box.x} {box.y})" ...>
    <Painting panel={panel} width={box.width} height={box.height}/>
  </g>
}

// The outlines are in front of the obstacles, so that a box can be found behind a tree.
view Boxes() {
  // The smaller is in front, so that both can be picked up.
  live shown = Part.all
    .filter_map(part => box_for(part, cursors.design, cursors.patch).map(box => (part, box)))
    .sorted_by(((_, box)) => -box.width() * box.height())

  for (part, box) in @shown key part {
    <Upright
      class="box part-{part.name}"
      left={box.left}
      right={box.right}
      bottom={box.bottom}
      top={box.top}
      on.pointerdown={hand.aim(
        if box == cursors.patch { :cursor(:both) } else { :box(part, cursors.design, @rise) }
      )}
    />
  }
}

view Suggested(patch: Patch) {
  <entries.PlaceShape class="suggested" on.pointerdown={hand.aim(:suggestion(patch.left))}>
    <Upright left={patch.left} right={patch.right} bottom={patch.bottom} top={patch.top}/>
  </entries.PlaceShape>
}

view Number(number: Int, badge: Badge, patch: Patch) {
  box = badge.box

  <entries.PlaceShape
    class="number"
    transform="translate({box.x} {box.y})"
    on.pointerdown={hand.aim(
      if badge.edge is none { :suggestion(patch.left) } else { :far_suggestion(patch.left) }
    )}
  >
    <rect width={box.width} height={box.height} rx={box.height / 2.0}/>
    <text x={box.width / 2.0} y="14">
      match badge.edge {
        none => "{number}"
        some(:left) => "← {number}"
        some(:right) => "{number} →"
      }
    </text>
  </entries.PlaceShape>
}

view Upright(left: Int, right: Int, bottom: Int, top: Int, ...rect) {
  <rect
    x={scroll.frame.x(left)}
    width={scroll.frame.pixels(right - left)}
    y={y(top)}
    height={y(bottom) - y(top)}
    ...
  />
}

// Each outline is drawn in a square of 100, which is stretched over the obstacle's body.
table outline(kind: obstacle.Kind) -> Literal {
  :tree  => "M12 100Q-6 86 4 62Q-6 36 16 24Q20 0 46 4Q72 -6 82 20Q106 30 97 58Q106 86 86 100Z"
  :kiosk => "M0 24L10 0H90L100 24H93V100H7V24ZM20 36V64H80V36Z"
  :truck => "M0 52L6 30H22V84H25V0H100V86H90Q90 100 83 100T76 86H20Q20 100 13 100T6 86H0ZM8 37L5 52H18V37Z"
  :car   => "M0 50L20 40L33 0H72L88 38L100 46V82H88Q88 100 79 100T70 82H30Q30 100 21 100T12 82H0ZM27 40H80L69 10H36Z"
  :pole  => "M15 0H85L100 100H0Z"
}

view Silhouette(obstacle: Obstacle, frame: Frame) {
  body = obstacle.body()
  across = frame.pixels(obstacle.length) / 100.0
  up = (y(body.bottom) - y(body.top)) / 100.0

  <g class="silhouette kind-{obstacle.kind.name}">
    if obstacle.kind == :tree {
      trunk = obstacle.trunk()
      <Upright class="trunk" left={trunk.left} right={trunk.right} bottom={0} top={trunk.top}/>
    }
    <path
      d={outline(obstacle.kind)}
      transform="translate({frame.x(body.left)} {y(body.top)}) scale({across} {up})"
    />
  </g>
}
