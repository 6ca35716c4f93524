// The things that stand in the street: buttons to add them, the chosen one's size, and their list.
import fields
import icons { Icon }
import extra/data_table { column }
import ../rules/limits { limits_of }
import ../rules/obstacle { Clearance, Gap, Height, Kind, Length, Obstacle, places }
import ../rules/street { most_obstacles }
import ../state/obstacles
import ../state/plan
import ../units { meters }
import ./number_field { NumberField }

pub view ObstacleForm() {
  <div class="stack">
    <div class="row adders">
      for kind in Kind.all {
        <button
          class="small kind-{kind.name}"
          aria-label="Add a {kind.name}"
          disabled={not obstacles.can_add}
          on.click={obstacles.add(kind)}
        >
          <Icon name={icons.plus}/>{kind.label}
        </button>
      }
    </div>
    if not obstacles.can_add {
      <p class="muted">"A street holds up to {most_obstacles} obstacles."</p>
    }
    if obstacles.chosen is some(chosen) {
      <Measurements chosen={chosen} key={obstacles.chosen_index}/>
    } else {
      <p class="muted">"Drag an obstacle on the map to move it, or choose one to set its size."</p>
    }
    <ObstacleList/>
  </div>
}

view Measurements(chosen: Obstacle) {
  <fieldset class="stack">
    <legend>"{chosen.kind.label} at {meters(chosen.left)}"</legend>
    <div class="fields three">
      <NumberField
        label="Starts at"
        number={chosen.left}
        limits={places(plan.wall.length)}
        on.enter={obstacles.update(Obstacle { ..chosen, left: value })}
      />
      <NumberField
        label="Length"
        number={chosen.length}
        limits={limits_of<Length>}
        on.enter={obstacles.update(Obstacle { ..chosen, length: value })}
      />
      <NumberField
        label="Height"
        number={chosen.height}
        limits={limits_of<Height>.above(chosen.clearance)}
        on.enter={obstacles.update(Obstacle { ..chosen, height: value })}
      />
      <NumberField
        label="From the wall"
        number={chosen.near}
        limits={limits_of<Gap>}
        on.enter={obstacles.update(Obstacle { ..chosen, near: value })}
      />
      <NumberField
        label="Depth"
        number={chosen.depth}
        limits={limits_of<Length>}
        on.enter={obstacles.update(Obstacle { ..chosen, depth: value })}
      />
      <NumberField
        label="Open below"
        number={chosen.clearance}
        limits={limits_of<Clearance>.below(chosen.height)}
        on.enter={obstacles.update(Obstacle { ..chosen, clearance: value })}
      />
    </div>
    <div class="row">
      <button disabled={not obstacles.can_add} on.click={obstacles.duplicate()}>
        <Icon name={icons.copy_plus}/>"Duplicate"
      </button>
      <button class="ghost end" on.click={obstacles.remove()}>
        <Icon name={icons.trash_2}/>"Remove obstacle"
      </button>
    </div>
  </fieldset>
}

pub data Standing { index: Size, kind: Kind, left: Int, height: Int }
pub Standing is fields.Fields

const columns = [
  column("kind", "Obstacle", width: 120),
  column("left", "Place", width: 96, numeric: true),
  column("height", "Top", width: 84, numeric: true),
]

view ObstacleList() {
  live rows = List.filled_by(plan.street.obstacles.size, index => {
    found = plan.street.obstacles[index]
    Standing { index, kind: found.kind, left: found.left, height: found.height }
  })

  live table =
    data_table.table(@rows, row => "{row.index}", columns, default_sort: "left", is_paged: false)

  fn choose(index: Size) {
    obstacles.choose(index)
    obstacles.show_chosen()
  }

  <data_table.Table
    table={@table}
    label="Obstacles in the street"
    class="obstacle-list"
    cards={false}
    empty="Nothing stands in the street."
  >
    view cell(row, field) {
      match field {
        "kind" => <button
          class="link"
          aria-label="{row.kind.label} at {meters(row.left)}"
          aria-pressed={obstacles.chosen_index == row.index}
          on.click={choose(row.index)}
        >
          {row.kind.label}
        </button>
        "left" => "{meters(row.left)}"
        else => "{meters(row.height)}"
      }
    }
  </data_table.Table>
}
