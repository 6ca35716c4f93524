// What the pointer is doing on the stage: panning it, tapping something, or dragging something.
import extra/gestures
import ../rules/placing { Grip, snapped }
import ../rules/sight { Patch }
import ../rules/wall { Id }
import ./cursors
import ./plan
import ./scroll

pub type Target = street | wall | panel(Id) | suggestion(Patch) | cursor(Grip)

// A press that's under way, with the position that it began at and where the cursors were then.
data Press { target: Target, position: Int, patch: Patch }

var pointers = gestures.Pointers.new()
var aimed: Target? = none
var held: Press? = none

// Each thing under a press calls this as the event bubbles up to the stage, and the innermost wins.
pub fn aim(target: Target) {
  if @aimed is none { @aimed = target }
}

pub fn press(event: PointerEvent) {
  target = @aimed.take() else Target.street
  if event.button != 0 { return }

  // A second finger turns a drag into a pinch.
  abandon()
  @pointers.press(event)
  if @pointers.count() == 1 {
    @held = Press { target, position: scroll.frame.position(event.x), patch: cursors.patch }
  }
}

pub fn move(event: PointerEvent) {
  motion = @pointers.move(event) else return
  began = @held else return scroll.follow(motion)
  along = snapped(scroll.frame.position(event.x) - began.position)
  match began.target {
    :cursor(grip) => cursors.set_patch(
      placing.moved(placing.fitted(began.patch, plan.wall), grip, along, plan.wall)
    )
    :street | :wall | :panel(_) | :suggestion(_) => scroll.follow(motion)
  }
}

pub fn lift(event: PointerEvent) {
  is_tap = @pointers.lift(event)
  began = @held.take() else return
  if not is_tap { return }
  match began.target {
    :wall => cursors.move(:both, snapped(began.position - cursors.patch.middle()))
    :panel(id) => cursors.pick(id)
    :suggestion(patch) => cursors.set_patch(patch)
    :street | :cursor(_) => {}
  }
}

pub fn cancel(event: PointerEvent) {
  @pointers.cancel(event)
  abandon()
}

// Puts back whatever is being dragged.
pub fn abandon() {
  began = @held.take() else return
  if began.target is :cursor(_) { cursors.set_patch(began.patch) }
}
