// The two cursors, which reach down through the wall and the chart, and the bar between them.
import ../rules/placing { Grip }
import ../state/cursors
import ../state/hand
import ../state/plan
import ../state/scroll
import ../units { meters }

// What a cursor's label adds to its text, in pixels.
const padding = 14.0

// No less than the pixels that a figure takes on the ruler, even in a wide and bold font.
pub fn text_width(text: Str) -> F64 { F64(text.char_count()) * 8.0 }

// Whether the ruler is free of the cursors' labels and their bar, between these pixels.
pub fn leaves_clear(from: F64, to: F64) -> Bool {
  (left, right) = (cursors.patch.left, cursors.patch.right)
  to <= scroll.frame.x(left) - text_width(meters(left)) - padding
    or scroll.frame.x(right) + text_width(meters(right)) + padding <= from
}

pub view Calipers() {
  live patch = cursors.patch

  <div
    class="calipers"
    style.left="{scroll.frame.x(@patch.left)}px"
    style.width="{scroll.frame.pixels(@patch.width())}px"
  >
    <Handle grip={:left} label="Left cursor" position={@patch.left}/>
    <Handle grip={:both} label="Both cursors" position={@patch.left}/>
    <Handle grip={:right} label="Right cursor" position={@patch.right}/>
  </div>
}

view Handle(grip: Grip, label: Str, position: Int) {
  fn nudge(event: KeyEvent) {
    step = if event.shift { 100 } else { 10 }
    match event.key {
      "ArrowLeft" => cursors.move(grip, -step)
      "ArrowRight" => cursors.move(grip, step)
      else => return
    }

    event.prevent_default()
    scroll.show_cursors()
  }

  <div
    class="handle grip-{grip.name}"
    role="slider"
    tabindex="0"
    aria-label={label}
    aria-valuemax={plan.wall.length}
    aria-valuenow={position}
    aria-valuetext={meters(position)}
    on.pointerdown={hand.aim(:cursor(grip))}
    on.keydown={nudge(event)}
  >
    if grip != :both {
      <i class="cursor-line"></i>
      <span>{meters(position)}</span>
    } else if scroll.frame.pixels(cursors.patch.width()) > 60.0 {
      "↔ {meters(cursors.patch.width())}"
    }
  </div>
}
