// What the traveler sees, with each obstacle as the blocks that are really measured.
import page
import ../art/painting { Painting }
import ../rules/sight { Block }
import ../rules/trip { Trip }
import ../rules/wall { Panel, coping_height, door_height, plinth_height }
import ../state/cursors
import ../state/journey
import ../state/plan
import ./camera { Camera, Point, level, upright }

const height = 200.0

live horizon = camera.horizon(plan.street.eyesight)

// A painting is drawn flat on a sheet that's this many pixels along its longer side, and then
// tilted.
const sheet_size = 400.0

pub view EyeView(followed: Trip) {
  var width = 400.0
  live at = followed.position(journey.progress)
  live eye = Camera(followed.pass.track, @at, followed.patch, @width, height)

  task measure {
    await page.watch_rect(".eye-view", box => if box is some(found) {
      @width = max(found.width, 100.0)
    })
  }

  <div class="eye-view" role="img" aria-label="What the traveler sees" style.height="{height}px">
    <Backdrop eye={@eye}/>
    for id, panel in plan.wall.panels key id {
      if cursors.picked_id != id { <Tilted eye={@eye} panel={panel}/> }
    }
    <Tilted eye={@eye} panel={Panel { patch: followed.patch, design: cursors.design }}/>
    <Solids eye={@eye}/>
  </div>
}

view Backdrop(eye: Camera) {
  (from, to) = (eye.eye.x - @horizon, eye.eye.x + @horizon)
  wall = plan.wall

  <svg>
    <rect class="land" y={eye.center_y} width="100%" height={max(height - eye.center_y, 0.0)}/>
    for i, lane in plan.street.lanes key i {
      <polygon
        class="road mode-{lane.mode.name}"
        points={eye.polygon(level(from, to, lane.near, lane.far(), 0))}
      />
    }
    <polygon class="plaster" points={eye.polygon(upright(0, wall.length, 0, wall.height, 0))}/>
    <polygon class="plinth" points={eye.polygon(upright(0, wall.length, 0, plinth_height, 0))}/>
    <polygon
      class="coping"
      points={eye.polygon(upright(0, wall.length, wall.height - coping_height, wall.height, 0))}
    />
    for id, door in wall.doors key id {
      <polygon
        class="door"
        points={eye.polygon(upright(door.left, door.right, 0, door_height, 0))}
      />
    }
  </svg>
}

// SVG has no perspective, so the sheet is tilted by a CSS matrix that's made from three of its
// corners.
view Tilted(eye: Camera, panel: Panel) {
  patch = panel.patch
  origin = eye.project(Point { x: patch.left, y: 0, z: patch.top })
  right = eye.project(Point { x: patch.right, y: 0, z: patch.top })
  below = eye.project(Point { x: patch.left, y: 0, z: patch.bottom })

  if not origin.is_in_front() or not right.is_in_front() { return }

  scale = sheet_size / F64(max(patch.width(), patch.top - patch.bottom))
  (across, down) = (F64(patch.width()) * scale, F64(patch.top - patch.bottom) * scale)

  <svg
    class="sheet"
    style.width="{across}px"
    style.height="{down}px"
    style.transform="matrix3d({(right.x - origin.x) / across}, {(right.y - origin.y) / across}, 0, {(right.depth - origin.depth) / across}, 0, {(below.y - origin.y) / down}, 0, 0, 0, 0, 1, 0, {origin.x}, {origin.y}, 0, {origin.depth})"
  >
    <Painting panel={panel} width={across} height={down}/>
  </svg>
}

// The farthest come first, so that nearer ones are drawn over them.
view Solids(eye: Camera) {
  live nearby = plan.street.obstacles
    .filter(it => (it.left - eye.eye.x).abs() < @horizon)
    .sorted_by(it => -eye.remoteness(it.body()))

  <svg>
    for i, obstacle in @nearby key i {
      if obstacle.kind == :tree {
        <Solid class="solid bark" eye={eye} block={obstacle.trunk()}/>
      }
      <Solid class="solid kind-{obstacle.kind.name}" eye={eye} block={obstacle.body()}/>
    }
  </svg>
}

view Solid(eye: Camera, block: Block, ...g) {
  <g ...>
    for i, (side, corners) in eye.sides(block) key i {
      <polygon class="side-{side.name}" points={eye.polygon(corners)}/>
    }
  </g>
}
