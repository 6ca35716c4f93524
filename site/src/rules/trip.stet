// One traveler's way past a panel, to follow moment by moment. Times are in milliseconds.
import ./lane { Pass }
import ./obstacle { Obstacle }
import ./sight { Patch }
import ./span { Span }
import ./viewing { clear_runs, hides, is_clear, is_hidden_by }

// `route` begins a little before the panel can come into view, and ends a little after it goes.
pub data Trip { pass: Pass, patch: Patch, route: Span, runs: List<Span> }

pub type Glimpse = whole | hidden(Obstacle) | out_of_view

pub fn Trip.new(pass: Pass, patch: Patch, obstacles: [Obstacle]) -> Trip {
  window = pass.window(patch)
  core = if window.size() > 0 { window } else { Span { from: patch.left, to: patch.right } }
  lead = max(core.size() / 10, 100)
  Trip {
    pass,
    patch,
    route: Span { from: core.from - lead, to: core.to + lead },
    runs: clear_runs(pass, patch, obstacles),
  }
}

pub fn Trip.duration(self) -> Int { @pass.time_for(@route.size()) }

// Where the traveler is at this share of the trip, from 0 to 1.
pub fn Trip.position(self, progress: F64) -> Int {
  gone = (progress * F64(@route.size())).round().to_int_clamped(0, @route.size())
  match @pass.heading {
    :right => @route.from + gone
    :left => @route.to - gone
  }
}

// How long the panel has been wholly visible by the time that the traveler is `at` this position.
pub fn Trip.time_seen(self, at: Int) -> Int {
  behind = match @pass.heading {
    :right => Span { from: @route.from, to: at }
    :left => Span { from: at, to: @route.to }
  }

  @pass.time_for(
    @runs.sum(run => Span { from: max(run.from, behind.from), to: min(run.to, behind.to) }.size())
  )
}

pub fn Trip.glimpse(self, at: Int, obstacles: [Obstacle]) -> Glimpse {
  spec is_in_view = @pass.window(@patch).has(at)
  claim match result {
    :out_of_view => not is_in_view
    :whole => is_in_view and is_clear(obstacles, @pass.track, @patch, at)
    :hidden(culprit) =>
      is_in_view and obstacles.has(culprit) and is_hidden_by(culprit, @pass.track, @patch, at)
  }

  if not @pass.window(@patch).has(at) { return :out_of_view }
  culprit =
    obstacles.first_where(obstacle => hides(obstacle, @pass.track, @patch, at)) else return :whole
  :hidden(culprit)
}

// Whether a box on the panel is whole from this position, even if the panel isn't.
pub fn Trip.sees_box(self, box: Patch, at: Int, obstacles: [Obstacle]) -> Bool {
  claim result == (@pass.window(box).has(at) and is_clear(obstacles, @pass.track, box, at))

  Trip { ..self, patch: box }.glimpse(at, obstacles) is :whole
}
