// What the pointer is doing on the stage: panning it, tapping something, or dragging something.
import extra/gestures
import ../rules/boxes { Part }
import ../rules/obstacle { Obstacle }
import ../rules/placing { Grip, snapped }
import ../rules/sight { Patch }
import ../rules/viewport { to_cm }
import ../rules/wall { Design, Id }
import ./advice
import ./box_drag
import ./cursors
import ./obstacles
import ./plan
import ./scroll
import ./sheets

// An obstacle comes with the map's pixels to the centimeter, out from the wall, and a box with
// the wall's pixels to the centimeter, upward.
pub type Target =
  | street
  | wall
  | panel(Id)
  | suggestion(left: Int)
  | far_suggestion(left: Int)
  | cursor(Grip)
  | box(part: Part, was: Design, rise: F64)
  | obstacle(index: Size, was: Obstacle, squeeze: F64)

// A press that's under way, with the place that it began at and where the cursors were then.
data Press { target: Target, position: Int, y: F64, patch: Patch }

var pointers = gestures.Pointers.new()
var aimed: Target? = none
var held: Press? = none

pub var has_touched = false

// Each thing under a press calls this as the event bubbles up to the stage, and the innermost wins.
pub fn aim(target: Target) {
  if @aimed is none { @aimed = target }
}

pub fn press(event: PointerEvent) {
  target = @aimed.take() else Target.street
  if event.button != 0 { return }

  // A second finger turns a drag into a pinch.
  abandon()
  @has_touched = true
  @pointers.press(event)
  if @pointers.count() > 1 { return }
  @held = Press {
    target,
    position: scroll.frame.position(event.x),
    y: event.y,
    patch: cursors.patch,
  }

  if target is :obstacle(index, _, _) { obstacles.choose(index) }
}

pub fn move(event: PointerEvent) {
  motion = @pointers.move(event) else return
  began = @held else return scroll.follow(motion)
  along = snapped(scroll.frame.position(event.x) - began.position)
  match began.target {
    :cursor(grip) => cursors.set_patch(
      placing.moved(placing.fitted(began.patch, plan.wall), grip, along, plan.wall)
    )
    :box(part, was, rise) =>
      box_drag.move(part, was, began.patch, along, snapped(to_cm((began.y - event.y) / rise)))
    :obstacle(index, was, squeeze) =>
      drag_obstacle(index, was, along, snapped(to_cm((event.y - began.y) / squeeze)))
    else => scroll.follow(motion)
  }
}

fn drag_obstacle(index: Size, was: Obstacle, along: Int, out: Int) {
  // Another tab may have moved or removed it since the press.
  if plan.saved.obstacles.get(index) != was { return abandon() }

  // It stops at the edge of the map, where it can still be picked up again.
  room = max(plan.saved.depth() - was.body().far, 0)
  plan.try_change(it => it.obstacles[index] = was.moved(along, min(out, room), it.wall.length))
}

pub fn lift(event: PointerEvent) {
  is_tap = @pointers.lift(event)
  began = @held.take() else return
  plan.keep_trial()
  box_drag.finish()
  if is_tap { tap(began) }
}

fn tap(tapped: Press) {
  match tapped.target {
    :wall => cursors.move(:both, snapped(tapped.position - cursors.patch.middle()))
    :panel(id) => cursors.pick(id)
    :suggestion(left) => cursors.move_to(left)
    :far_suggestion(left) => advice.try_out(left)
    :cursor(_) | :box(_, _, _) => {}
    :street | :obstacle(_, _, _) => return
  }

  sheets.open(:panel)
}

pub fn cancel(event: PointerEvent) {
  @pointers.cancel(event)
  abandon()
}

// Puts back whatever is being dragged.
pub fn abandon() {
  began = @held.take() else return
  plan.drop_trial()
  box_drag.cancel()
  if began.target is :cursor(_) { cursors.set_patch(began.patch) }
}
