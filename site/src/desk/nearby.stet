// The list of better stretches.
import ../entries
import ../rules/suggestions { Suggestion }
import ../state/advice
import ../state/cursors
import ../state/readings
import ../units { meters, seconds }
import ./readership { Readership }

pub view Nearby() {
  <section class="nearby" tabindex="-1">
    <header>
      <h3>
        if cursors.conflict is none { "Better stretches" } else { "Free stretches" }
      </h3>
      <select
        aria-label="How far to look"
        value={advice.radius}
        on.change={advice.set_radius(value)}
      >
        for radius in [1000, 2500, 5000, 10_000] {
          <option value={radius}>"within {meters(radius)}"</option>
        }
      </select>
    </header>
    if advice.found.is_empty() {
      <p class="muted">
        if cursors.conflict is none {
          "No free stretch that was tried within {meters(advice.radius)} does noticeably better. They're half a meter apart, so try any tight gap by hand."
        } else {
          "No stretch within {meters(advice.radius)} has room for it."
        }
      </p>
    } else {
      <ol>
        for i, suggestion in advice.found key i { <Choice number={i + 1} suggestion={suggestion}/> }
      </ol>
    }
  </section>
}

view Choice(number: Int, suggestion: Suggestion) {
  (patch, score) = (suggestion.patch, suggestion.score)
  shift = patch.left - cursors.patch.left

  <li>
    <span class="rank">{number}</span>
    <div>
      <strong>
        "{meters(shift.abs())} to the {if shift < 0 { "left" } else { "right" }}, from {meters(patch.left)}"
      </strong>
      <small>
        "Wholly visible for {seconds(score.time)}"
        if score.picture is some(time) { ", " <span>"picture seen for {seconds(time)}"</span> }
        {Readership(readings.fit, score).clause()}
      </small>
    </div>
    <entries.PlaceButton
      class="small"
      aria-label="Try stretch {number}"
      place={patch.left}
      on.choose={advice.try_out(value)}
    >
      "Try"
    </entries.PlaceButton>
  </li>
}
