// The figures that matter most about what's between the cursors.
import ../state/cursors
import ../state/plan
import ../state/readings
import ../units { meters, percent, seconds }

pub view Summary() {
  live crowd = plan.scene.crowd()

  <section class="summary" aria-label="What the cursors measure">
    <h2>
      "{cursors.design.title()}"
      <small>"{meters(cursors.patch.left)} to {meters(cursors.patch.right)}"</small>
    </h2>
    <dl class="figures">
      <div>
        <dt>"Wholly visible for"</dt>
        <dd>{seconds(readings.score.time)}</dd>
        <dd>"to the average passer-by"</dd>
      </div>
      <div>
        <dt>"Can be read by"</dt>
        if readings.fit == :wordless {
          <dd>"–"</dd>
          <dd>"It has no words"</dd>
        } else {
          <dd>{percent(readings.score.readers, @crowd)}</dd>
          if readings.fit == :too_big {
            <dd>"The letters don't fit"</dd>
          } else {
            <dd>"{readings.score.readers.with_commas()} of {@crowd.with_commas()} an hour"</dd>
          }
        }
      </div>
      if readings.score.picture is some(time) {
        <div class="picture-time"><dt>"Picture seen for"</dt><dd>{seconds(time)}</dd></div>
      }
    </dl>
  </section>
}

// On a narrow screen the summary is below the stage, so this repeats its figures above.
pub view Readout() {
  <p class="readout" aria-hidden="true">
    "Wholly visible for " <strong>{seconds(readings.score.time)}</strong>
    if readings.fit == :fits {
      ", read by " <strong>{percent(readings.score.readers, plan.scene.crowd())}</strong>
    } else if readings.fit == :too_big {
      ". " <strong>"Doesn't fit"</strong>
    }
    if readings.score.picture is some(time) {
      ". " <span>"Picture seen for " <strong>{seconds(time)}</strong></span>
    }
  </p>
}
