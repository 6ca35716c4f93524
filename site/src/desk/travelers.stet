// How each lane's travelers, going each way, see what's between the cursors.
import fields
import extra/data_table { column }
import ../rules/boxes { box_for, words_area }
import ../rules/lane { Pass }
import ../rules/reading { Verdict }
import ../rules/viewing
import ../state/cursors
import ../state/plan
import ../state/readings
import ../units { seconds }

// `legible` is none where the verdict is that there's nothing to read.
pub data Sighting {
  id: Text,
  who: Text,
  whole: Int,
  longest: Int,
  picture: Int?,
  legible: Int?,
  verdict: Verdict,
}

pub Sighting is fields.Fields

const columns = [
  column("who", "Lane"),
  column("whole", "Wholly visible", numeric: true),
  column("longest", "Longest look", numeric: true),
  column("picture", "Picture seen for", numeric: true),
  column("legible", "Longest legible", numeric: true),
  column("verdict", "Verdict"),
]

fn sighting(pass: Pass) -> Sighting {
  (patch, design) = (cursors.patch, cursors.design)
  (reader, obstacles) = (plan.scene.reader, plan.scene.obstacles)
  verdict = reader.verdict(pass, patch, design, obstacles)
  Sighting {
    id: "{pass.lane} {pass.heading.name}",
    who: plan.name_of(pass),
    whole: viewing.whole_time(pass, patch, obstacles),
    longest: viewing.longest_look(pass, patch, obstacles),
    picture: box_for(:picture, design, patch).map(box => viewing.whole_time(pass, box, obstacles)),
    legible: match verdict {
      :wordless | :too_big => none
      else => some(reader.time_given(pass, words_area(design, patch), design.lettering, obstacles))
    },
    verdict,
  }
}

table tone(verdict: Verdict) -> Literal {
  :readable                            => "status success"
  :too_small or :too_brief             => "status warning"
  :too_big or :unseen or :words_unseen => "status danger"
  :wordless                            => "status"
}

pub view Travelers() {
  live rows = plan.scene.passes.map(pass => sighting(pass))
  live has_picture = readings.score.picture is not none
  live shown = columns.filter(it => it.field != "picture" or @has_picture)
  live table = data_table.table(@rows, row => row.id, @shown, is_paged: false)

  <data_table.Table
    table={@table}
    label="Who sees it"
    class="travelers"
    empty="Nobody passes this wall yet. Add a lane."
  >
    view cell(row, field) {
      match field {
        "who" => "{row.who}"
        "whole" => "{seconds(row.whole)}"
        "longest" => "{seconds(row.longest)}"
        "picture" => if row.picture is some(time) { "{seconds(time)}" }
        "legible" => if row.legible is some(time) { "{seconds(time)}" } else { "–" }
        else => <span class={tone(row.verdict)}>{row.verdict.label}</span>
      }
    }
  </data_table.Table>
}
