// A box that's being dragged, which is shown at once but only saved when it's let go.
import ../rules/boxes { Part, box_for, shifted, with_box }
import ../rules/sight { Patch }
import ../rules/wall { Design }
import ./cursors

// The design as the drag began, and as it would be if the drag ended now.
data Drag { from: Design, to: Design }
var drag: Drag? = none

// The drag lapses if another tab changes the design.
pub fn applied_to(design: Design) -> Design {
  if @drag is some(made) and made.from == design { made.to } else { design }
}

pub fn move(part: Part, from: Design, panel: Patch, along: Int, up: Int) {
  box = box_for(part, from, panel) else return
  moved = shifted(box, along, up, panel)

  // A box that hasn't moved hasn't been edited, so it can still return to where it was squeezed
  // from.
  @drag = Drag { from, to: if moved == box { from } else { with_box(from, part, moved, panel) } }
}

pub fn finish() {
  dragged = copy cursors.design
  cancel()
  if dragged != cursors.design { cursors.set_design(dragged) }
}

pub fn cancel() { @drag = none }
