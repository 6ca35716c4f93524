// How far the wall has been panned and zoomed.
import extra/gestures { Motion }
import ../rules/viewport { Frame, Viewport, full_span, least_span }
import ./cursors
import ./plan

var wanted: Viewport? = none
var first_middle = F64(cursors.patch.middle())
var width = 1000.0

// The page opens on 50 m of wall, or less if that would make a panel too small to make out.
live opening = Viewport.around(@first_middle, min(@width * 6.0, 5000.0))

pub live frame = Frame { viewport: (@wanted else @opening).fitted(plan.wall.length), width: @width }
pub live middle = @frame.position(@width / 2.0)
pub live can_zoom_in = @frame.viewport.span > least_span
pub live can_zoom_out = @frame.viewport.span < full_span(plan.wall.length)

pub fn set_width(pixels: F64) { @width = max(pixels, 100.0) }

pub fn center_on(position: F64) { @wanted = Viewport.around(position, @frame.viewport.span) }

// Pans to a stretch if part of it is off the screen, unless it's too wide to show.
pub fn bring_into_view(left: Int, right: Int) {
  shown = @frame.viewport
  is_whole = shown.left <= F64(left) and F64(right) <= shown.right()
  is_too_wide = F64(right - left) > shown.span and @frame.shows(left, right)
  if not is_whole and not is_too_wide { center_on(F64(left + right) / 2.0) }
}

pub fn show_cursors() { bring_into_view(cursors.patch.left, cursors.patch.right) }

// The buttons zoom in on the cursors, if those are on the screen.
pub fn zoom(factor: F64) {
  share = @frame.x(cursors.patch.middle()) / @width
  @wanted =
    @frame.viewport.zoomed(factor, if 0.0 <= share <= 1.0 { share } else { 0.5 }, plan.wall.length)
}

pub fn follow(motion: Motion) {
  now = @frame.viewport
  panned = Viewport { ..now, left: now.left - motion.dx / @frame.scale() }
  @wanted = panned.zoomed(motion.scale, motion.x / @width, plan.wall.length)
}
