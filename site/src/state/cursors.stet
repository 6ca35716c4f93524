// The two cursors, and the design that's being tried between them.
import ../rules/placing { Grip }
import ../rules/reading { Lettering }
import ../rules/sight { Patch }
import ../rules/wall { Design, Panel }
import ./plan

var draft = first_draft()

pub live patch = placing.fitted(@draft.patch, plan.wall)
pub live design = @draft.design

fn first_draft() -> Panel {
  plan.wall.panels.values().first() else Panel {
    patch: Patch { left: 2000, right: 2600, bottom: 70, top: 400 },
    design: Design { name: "", picture: :face, lettering: Lettering { words: "", height: 40 } },
  }
}

pub fn set_patch(next: Patch) { @draft.patch = next }

pub fn move(grip: Grip, distance: Int) {
  set_patch(placing.moved(@patch, grip, distance, plan.wall))
}

pub fn set_design(next: Design) { @draft.design = next }

pub fn set_lettering(lettering: Lettering) { set_design(Design { ..@design, lettering }) }
