// The two cursors, which reach down through the wall and the chart, and the bar between them.
import ../rules/placing { Grip }
import ../state/cursors
import ../state/hand
import ../state/plan
import ../state/scroll
import ../units { meters }

pub view Calipers() {
  live patch = cursors.patch

  <div
    class="calipers"
    style.left="{scroll.frame.x(@patch.left)}px"
    style.width="{scroll.frame.pixels(@patch.width())}px"
  >
    <Handle grip={:left} label="Left cursor" position={@patch.left}/>
    <Handle grip={:both} label="Both cursors" position={@patch.left}/>
    <Handle grip={:right} label="Right cursor" position={@patch.right}/>
  </div>
}

view Handle(grip: Grip, label: Str, position: Int) {
  fn nudge(event: KeyEvent) {
    step = if event.shift { 100 } else { 10 }
    match event.key {
      "ArrowLeft" => cursors.move(grip, -step)
      "ArrowRight" => cursors.move(grip, step)
      else => return
    }

    event.prevent_default()
    scroll.show_cursors()
  }

  <div
    class="handle grip-{grip.name}"
    role="slider"
    tabindex="0"
    aria-label={label}
    aria-valuemax={plan.wall.length}
    aria-valuenow={position}
    aria-valuetext={meters(position)}
    on.pointerdown={hand.aim(:cursor(grip))}
    on.keydown={nudge(event)}
  >
    if grip != :both {
      <span>{meters(position)}</span>
    } else if scroll.frame.pixels(cursors.patch.width()) > 60.0 {
      "↔ {meters(cursors.patch.width())}"
    }
  </div>
}
