// Every panel on the wall with its figures, to find the ones that are badly placed.
import fields
import extra/data_table { actions_column, column }
import widgets/toasts
import ../rules/layout { fit_of }
import ../rules/wall { Id, Panel }
import ../state/cursors
import ../state/plan
import ../state/scroll
import ../state/sheets
import ../units { meters, seconds }
import ./conflicts { describe }
import ./readership { Readership }

// `picture` is none for a panel with no picture's box.
pub data Listed {
  id: Id,
  name: Text,
  left: Int,
  width: Int,
  time: Int,
  picture: Int?,
  readership: Readership,
}

pub Listed is fields.Fields

const columns = [
  column("name", "Panel"),
  column("left", "Place", numeric: true),
  column("width", "Size", numeric: true),
  column("time", "Average view", numeric: true),
  column("picture", "Picture seen for", numeric: true),
  column("readership.readers", "Read by", numeric: true),
  actions_column("Swap with the chosen panel", width: 72),
]

fn listed(id: Id, panel: Panel) -> Listed {
  score = plan.scene.score(panel.patch, panel.design)
  Listed {
    id,
    name: panel.design.title(),
    left: panel.patch.left,
    width: panel.patch.width(),
    time: score.time,
    picture: score.picture,
    readership: Readership(fit_of(panel.design, panel.patch), score),
  }
}

fn measure(id: Id) {
  cursors.pick(id)
  sheets.open(:panel)
  scroll.show_cursors()
  Window.scroll_into_view("stage")
}

fn swap_with(row: Listed) {
  id = cursors.picked_id else return
  names = "“{cursors.design.title()}” and “{row.name}”"
  is_done = plan.change(it => it.wall.swap_panels(id, row.id)) catch blocked {
    reason = "“{blocked.panel.design.title()}” would run into {describe(blocked.conflict)}"
    return toasts.show("Can't swap {names}: {reason}.", kind: :error)
  }

  if not is_done { return }
  measure(id)
  toasts.show("Swapped {names}")
}

pub view PanelList() {
  live rows = plan.wall.panels.map((id, panel) => listed(id, panel))
  live table =
    data_table.table(@rows, row => "{row.id}", columns, default_sort: "left", is_paged: false)

  <data_table.Table
    table={@table}
    label="Panels"
    class="panels"
    empty="There are no panels yet. Put the cursors on a stretch and add one."
  >
    view cell(row, field) {
      match field {
        "name" => <button class="link" on.click={measure(row.id)}>{row.name}</button>
        "left" => "{meters(row.left)}"
        "width" => "{meters(row.width)} wide"
        "time" => "{seconds(row.time)}"
        "picture" => if row.picture is some(time) { "{seconds(time)}" } else { "–" }
        "actions" => <Swap row={row}/>
        else => "{row.readership.in_brief()}"
      }
    }
  </data_table.Table>
}

// The label has the row's place, since two panels may have the same name.
view Swap(row: Listed) {
  chosen = cursors.picked else return

  if cursors.picked_id == row.id {
    <span class="chosen">"Chosen"</span>
  } else {
    <button
      class="small"
      aria-label="Swap “{chosen.design.title()}” and “{row.name}” at {meters(row.left)}"
      on.click={swap_with(row)}
    >
      "Swap"
    </button>
  }
}
