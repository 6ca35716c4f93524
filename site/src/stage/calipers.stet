// The two cursors, which reach down through the wall and the chart, and the bar between them.
import page { Rect }
import ../rules/placing { Grip }
import ../rules/span { Span, open_runs }
import ../state/cursors
import ../state/hand
import ../state/plan
import ../state/scroll
import ../units { meters }
import ./labels { text_width }

const line_width = 2.0

// What a cursor's label adds to its text, in pixels.
const padding = 14.0

// Whether the ruler is free of the cursors' labels and their bar, between these pixels.
pub fn leaves_clear(from: F64, to: F64) -> Bool {
  (left, right) = (cursors.patch.left, cursors.patch.right)
  to <= scroll.frame.x(left) - text_width(meters(left)) - padding
    or scroll.frame.x(right) + text_width(meters(right)) + padding <= from
}

pub view Calipers() {
  live patch = cursors.patch

  <div
    class="calipers"
    style.left="{scroll.frame.x(@patch.left)}px"
    style.width="{scroll.frame.pixels(@patch.width())}px"
  >
    <Handle grip={:left} label="Left cursor" position={@patch.left}/>
    <Handle grip={:both} label="Both cursors" position={@patch.left}/>
    <Handle grip={:right} label="Right cursor" position={@patch.right}/>
  </div>
}

// Each drawing has its own part of the cursors' lines, so that they can stay out of its text. They
// run down between these pixels, just outside the panel, and break for whatever is in `avoid`.
pub view CursorLines(from: Int, to: Int, avoid: List<Rect> = []) {
  patch = cursors.patch

  for side, x in [scroll.frame.x(patch.left) - line_width, scroll.frame.x(patch.right)] key side {
    line = Rect { x, y: F64(from), width: line_width, height: F64(to - from) }
    breaks = avoid.filter(box => box.overlaps(line)).map(box => Span {
      from: box.y.floor().to_int_clamped(from, to),
      to: (box.y + box.height).ceil().to_int_clamped(from, to),
    })
    for i, run in open_runs(Span { from, to }, breaks) key i {
      <rect class="cursor-line" x={x} width={line_width} y={run.from} height={run.size()}/>
    }
  }
}

view Handle(grip: Grip, label: Str, position: Int) {
  live width_label = "↔ {meters(cursors.patch.width())}"

  fn nudge(event: KeyEvent) {
    step = if event.shift { 100 } else { 10 }
    match event.key {
      "ArrowLeft" => cursors.move(grip, -step)
      "ArrowRight" => cursors.move(grip, step)
      else => return
    }

    event.prevent_default()
    scroll.show_cursors()
  }

  <div
    class="handle grip-{grip.name}"
    role="slider"
    tabindex="0"
    aria-label={label}
    aria-valuemax={plan.wall.length}
    aria-valuenow={position}
    aria-valuetext={meters(position)}
    on.pointerdown={hand.aim(:cursor(grip))}
    on.keydown={nudge(event)}
  >
    if grip != :both {
      <span>{meters(position)}</span>
    } else if scroll.frame.pixels(cursors.patch.width()) > max(60.0, text_width(@width_label)) {
      {@width_label}
    }
  </div>
}
