// The better stretches that are near the cursors.
import ../rules/suggestions { Radius, Search, suggest }
import ./cursors
import ./plan
import ./scroll

pub var radius: Radius = 2500

live search = Search {
  patch: cursors.patch,
  design: cursors.design,
  moving: cursors.picked_id,
  radius: @radius,
}

pub live found = suggest(@search, plan.wall, plan.scene)

pub fn set_radius(next: Radius) { @radius = next }

// Takes the cursors to a suggestion's start. It's then up to the painters to put the panel there.
pub fn try_out(left: Int) {
  cursors.move_to(left)
  scroll.show_cursors()
}
