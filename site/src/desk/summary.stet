// The figures that matter most about what's between the cursors.
import ../state/cursors
import ../state/readings
import ../units { meters, seconds }
import ./readership { Readership, Remark }

live readership = Readership(readings.fit, readings.score)

pub view Summary() {
  <section class="summary" aria-label="What the cursors measure">
    <h2>
      "{cursors.design.title()}"
      <small>"{meters(cursors.patch.left)} to {meters(cursors.patch.right)}"</small>
    </h2>
    <dl class="figures">
      <div>
        <dt>"Wholly visible for"</dt>
        <dd>{seconds(readings.score.time)}</dd>
        <dd>"to the average passer-by"</dd>
      </div>
      <div>
        <dt>"Can be read by"</dt>
        <dd>{@readership.figure()}</dd>
        <dd>{@readership.detail()}</dd>
      </div>
      if readings.score.picture is some(time) {
        <div class="picture-time"><dt>"Picture seen for"</dt><dd>{seconds(time)}</dd></div>
      }
    </dl>
  </section>
}

// On a narrow screen the summary is below the stage, so this repeats its figures above.
pub view Readout() {
  <p class="readout" aria-hidden="true">
    "Wholly visible for " <strong>{seconds(readings.score.time)}</strong>
    <Remark readership={@readership}/>
    if readings.score.picture is some(time) {
      ". " <span>"Picture seen for " <strong>{seconds(time)}</strong></span>
    }
  </p>
}
