// The two cursors, and the panel that's between them. Moving the cursors only measures, and the
// wall doesn't change until a panel is placed.
import json { Json }
import storage
import ../rules/boxes { Part, with_box }
import ../rules/placing { Grip }
import ../rules/reading { Lettering }
import ../rules/sight { Patch }
import ../rules/wall { Design, Id, Panel, unused_id }
import ./plan

const new_design = Design {
  name: "New panel",
  picture: :face,
  lettering: Lettering { words: "", height: 40 },
}

const first_patch = Patch { left: 1000, right: 1600, bottom: 70, top: 400 }

// The panel that was last picked, which an undo or another tab may have taken off the wall since.
var last_picked: Id? = plan.wall.panels.keys().min()

// Where the cursors have been moved to, and where the picked panel was at the time.
data Move { from: Patch?, to: Patch }
var last_move: Move? = none

// What's measured while no panel is picked.
var stand_in = Panel { patch: first_patch, design: new_design }

// A design that the painters have begun, which is kept until they add it to the wall.
data Draft { design: Design? = none }
Draft is Json

// Each design that another tab saves may be a different one.
var drafts_heard = 0
live draft = storage.slot("draft", Draft {}, on.outside_change: @drafts_heard += 1)

// How the design would be if the drag of a box ended now. It lapses if another tab changes it.
data Trial { from: Design, to: Design }
var trial: Trial? = none

pub live picked = if @last_picked is some(id) { plan.wall.panels.get(id) } else { none }
pub live picked_id = if @picked is none { none } else { @last_picked }

// Tells the design that's shown from any other in this edition of the street.
pub live subject = if @picked_id is some(id) { "panel {id}" } else { "draft {@drafts_heard}" }

// The cursors are on the picked panel until they're moved, and again if it's changed under them.
live moved_to = if @last_move is some(made) and made.from == @picked?.patch {
  made.to
} else {
  none
}

live kept_design = @picked?.design else @draft.value.design else @stand_in.design

pub live patch = placing.fitted(@moved_to else @picked?.patch else @stand_in.patch, plan.wall)

pub live design = if @trial is some(tried) and tried.from == @kept_design {
  tried.to
} else {
  @kept_design
}

pub live is_placed = @picked?.patch == @patch
pub live conflict = plan.wall.conflict(@patch, @picked_id)

pub fn set_patch(next: Patch) { @last_move = Move { from: @picked?.patch, to: next } }

pub fn move(grip: Grip, distance: Int) {
  set_patch(placing.moved(@patch, grip, distance, plan.wall))
}

pub fn move_to(left: Int) { move(:both, left - @patch.left) }

pub fn pick(id: Id) {
  panel = plan.wall.panels.get(id) else return
  (@last_picked, @last_move, @stand_in) = (id, none, panel)
}

pub fn start_over() {
  (@last_picked, @last_move) = (plan.wall.panels.keys().min(), none)
  @stand_in = Panel { patch: first_patch, design: new_design }
}

// Leaves the cursors where they are, with the draft or else a blank panel between them.
pub fn let_go() {
  @stand_in = Panel { patch: @patch, design: new_design }
  (@last_picked, @last_move) = (none, none)
}

// A picked panel's words and picture change on the wall at once, since they can't get in the way.
pub fn set_design(next: Design, field: Str? = none) {
  if @picked_id is some(id) and @picked is some(panel) {
    plan.change(
      it => it.wall.put_panel(id, Panel { ..panel, design: next }),
      field: field.map(name => "{name} {id}"),
    ) catch _ {
      panic("a panel doesn't fit in its own place")
    }
  } else {
    @draft.set(Draft { design: next })
  }
}

pub fn set_lettering(lettering: Lettering, field: Str? = none) {
  set_design(Design { ..@design, lettering }, field: field)
}

pub fn set_box(part: Part, box: Patch) { set_design(with_box(@design, part, box, @patch)) }

pub fn try_design(from: Design, to: Design) { @trial = Trial { from, to } }

pub fn keep_trial() {
  tried = copy @design
  drop_trial()
  if tried != @design { set_design(tried) }
}

pub fn drop_trial() { @trial = none }

// Moves the picked panel to the cursors, or adds a new one there.
pub fn place() {
  is_new = @picked is none
  id = @picked_id else unused_id(plan.wall.panels)
  panel = Panel { patch: @patch, design: @design }
  added = if is_new { some(panel.design) } else { none }

  // The page is already showing what's in the way.
  is_done = plan.change(it => it.wall.put_panel(id, panel), added: added) catch _ { false }
  if not is_done { return }
  if is_new { @draft.set(Draft {}) }
  pick(id)
}

// A design that Undo takes off the wall is the draft again, unless another has been begun. A blank
// one doesn't count as begun.
pub fn undo() {
  taken_back = plan.go_back() else return
  @draft.change(it => if (it.design else new_design) == new_design { it.design = copy taken_back })
}

pub fn redo() {
  added = plan.go_forward() else return
  @draft.change(it => if it.design == added { it.design = none })
}

pub fn remove() {
  id = @picked_id else return
  let_go()
  plan.change(it => it.wall.remove_panel(id))
}
