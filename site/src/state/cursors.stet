// The two cursors, and the panel that's between them. Moving the cursors only measures, and the
// wall doesn't change until a panel is placed.
import ../rules/boxes { Part, with_box }
import ../rules/placing { Grip }
import ../rules/reading { Lettering }
import ../rules/sight { Patch }
import ../rules/wall { Design, Id, Panel, unused_id }
import ./box_drag
import ./draft
import ./plan

const first_patch = Patch { left: 1000, right: 1600, bottom: 70, top: 400 }

// The panel that was last picked, which an undo or another tab may have taken off the wall since.
var last_picked: Id? = plan.wall.panels.keys().min()

// Where the cursors have been moved to, and where the picked panel was at the time.
data Move { from: Patch?, to: Patch }
var last_move: Move? = none

// Where they rest while no panel is picked.
var resting = first_patch

pub live picked = if @last_picked is some(id) { plan.wall.panels.get(id) } else { none }
pub live picked_id = if @picked is none { none } else { @last_picked }

// Tells the design that's shown from any other in this edition of the street.
pub live subject = if @picked_id is some(id) { "panel {id}" } else { "draft {draft.edition}" }

// The cursors are on the picked panel until they're moved, and again if it's changed under them.
live moved_to = if @last_move is some(made) and made.from == @picked?.patch {
  made.to
} else {
  none
}

pub live patch = placing.fitted(@moved_to else @picked?.patch else @resting, plan.wall)
pub live design = box_drag.applied_to(@picked?.design else draft.design)

pub live is_placed = @picked?.patch == @patch
pub live conflict = plan.wall.conflict(@patch, @picked_id)

pub fn set_patch(next: Patch) { @last_move = Move { from: @picked?.patch, to: next } }

pub fn move(grip: Grip, distance: Int) {
  set_patch(placing.moved(@patch, grip, distance, plan.wall))
}

pub fn move_to(left: Int) { move(:both, left - @patch.left) }

pub fn pick(id: Id) {
  panel = plan.wall.panels.get(id) else return
  (@last_picked, @last_move, @resting) = (id, none, panel.patch)
  draft.fall_back_on(panel.design)
}

pub fn start_over() {
  (@last_picked, @last_move, @resting) = (plan.wall.panels.keys().min(), none, first_patch)
  draft.fall_back_on_blank()
}

// Leaves the cursors where they are, with the draft or else a blank panel between them.
pub fn let_go() {
  @resting = @patch
  (@last_picked, @last_move) = (none, none)
  draft.fall_back_on_blank()
}

// A picked panel's words and picture change on the wall at once, since they can't get in the way.
pub fn set_design(next: Design, field: Str? = none) {
  if @picked_id is some(id) and @picked is some(panel) {
    plan.change(
      it => it.wall.put_panel(id, Panel { ..panel, design: next }),
      field: field.map(name => "{name} {id}"),
    ) catch _ {
      panic("a panel doesn't fit in its own place")
    }
  } else {
    draft.set(next)
  }
}

pub fn set_lettering(lettering: Lettering, field: Str? = none) {
  set_design(Design { ..@design, lettering }, field: field)
}

pub fn set_box(part: Part, box: Patch) { set_design(with_box(@design, part, box, @patch)) }

// Moves the picked panel to the cursors, or adds a new one there.
pub fn place() {
  is_new = @picked is none
  id = @picked_id else unused_id(plan.wall.panels)
  panel = Panel { patch: @patch, design: @design }

  // The page is already showing what's in the way.
  is_done = plan.change(it => it.wall.put_panel(id, panel)) catch _ { false }
  if not is_done { return }
  if is_new { draft.after_adding(panel.design) }
  pick(id)
}

pub fn remove() {
  id = @picked_id else return
  let_go()
  plan.change(it => it.wall.remove_panel(id))
}
