// The whole wall in one strip, with a window round the part that's on the stage.
import browser
import extra/gestures
import ../entries
import ../rules/profile { openness, strip_width }
import ../rules/viewport { Frame, Viewport, full_span, margin, to_cm }
import ../state/plan
import ../state/readings
import ../state/scroll
import ../units { meters }
import ./bars { steps }

const height = 44.0

pub view Overview() {
  var is_held = false
  live outline = steps(openness(readings.profiles), plan.wall.length)
  live length = plan.wall.length
  live frame = Frame {
    viewport: Viewport { left: -F64(margin), span: full_span(@length) },
    width: scroll.frame.width,
  }

  live from = to_cm(scroll.frame.viewport.left)
  live to = to_cm(scroll.frame.viewport.right())

  fn jump(event: PointerEvent) { scroll.center_on(F64(@frame.position(event.x))) }

  <svg
    class="overview"
    viewBox="0 0 {@frame.width} {height}"
    height={height}
    role="slider"
    tabindex="0"
    aria-label="The part of the wall that's shown"
    aria-valuenow={@from / 100}
    aria-valuetext="{meters(@from)} to {meters(@to)}"
    on.mount={entries.end_at_press(element)}
    on.pointerdown={
      @is_held = true
      jump(event)
    }
    on.pointermove={if @is_held { jump(event) }}
    on.pointerup={@is_held = false}
    on.pointercancel={@is_held = false}
    on.keydown={
      scroll.follow(gestures.key(event, @frame.width, height) else return)
      event.prevent_default()
    }
  >
    <rect class="plaster" x={@frame.x(0)} width={@frame.pixels(@length)} y="7" height="18"/>
    for id, door in plan.wall.doors key id {
      <rect
        class="door"
        x={@frame.x(door.left)}
        width={@frame.pixels(door.right - door.left)}
        y="15"
        height="10"
      />
    }
    for id, panel in plan.wall.panels key id {
      <rect
        class="ground-{panel.design.picture.name}"
        x={@frame.x(panel.patch.left)}
        width={@frame.pixels(panel.patch.width())}
        y="10"
        height="12"
      />
    }
    <path
      class="openness"
      d={@outline}
      transform="translate({@frame.x(0)} 39) scale({@frame.pixels(strip_width)} -0.13)"
    />
    <rect
      class="window"
      x={@frame.x(@from) + 1.0}
      width={max(@frame.pixels(@to - @from) - 2.0, 2.0)}
      y="2"
      height={height - 4.0}
      rx="5"
    />
  </svg>
}
