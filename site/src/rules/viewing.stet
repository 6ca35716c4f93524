// How long a patch of wall is wholly visible to those who pass it. Times are in milliseconds.
import ./lane { Pass }
import ./obstacle { Obstacle }
import ./sight { Block, Patch, Track, blind_span, is_in_the_way, is_inside }
import ./span { Span, is_open, open_runs }

part proofs/viewing

// Whether the obstacle hides any of the patch from a traveler who is `at` this position.
pub fn hides(obstacle: Obstacle, track: Track, patch: Patch, at: Int) -> Bool {
  claim result == is_hidden_by(obstacle, track, patch, at)

  block_hides(obstacle.body(), track, patch, at)
    or (obstacle.kind == :tree and block_hides(obstacle.trunk(), track, patch, at))
}

fn block_hides(block: Block, track: Track, patch: Patch, at: Int) -> Bool {
  claim result == is_in_the_way(block, track, patch, at)

  proof sight.blind_spans_are_exact(block, track, patch, at)
  blind_span(block, track, patch) is some(blind) and blind.has(at)
}

// Whether some sight line to the patch touches the obstacle's body or, if it's a tree, its trunk.
pub spec fn is_hidden_by(obstacle: Obstacle, track: Track, patch: Patch, at: Int) -> Bool {
  is_in_the_way(obstacle.body(), track, patch, at)
    or (obstacle.kind == :tree and is_in_the_way(obstacle.trunk(), track, patch, at))
}

pub spec fn is_clear(obstacles: [Obstacle], track: Track, patch: Patch, at: Int) -> Bool {
  every obstacle in obstacles { not is_hidden_by(obstacle, track, patch, at) }
}

// The slow way to time a pass, by looking at the patch afresh from every centimeter of the way.
pub spec fn stopwatch(pass: Pass, patch: Patch, obstacles: [Obstacle]) -> Int {
  window = pass.window(patch)
  range_list(window.from, window.to).count(at => is_clear(obstacles, pass.track, patch, at)) * 360
    / pass.speed
}

// Returns the spans in which something is hidden, leaving out many that miss the window.
fn blind_spans(obstacles: [Obstacle], track: Track, patch: Patch, window: Span) -> List<Span> {
  claim every at in window.from..window.to {
    is_open(at, result) == is_clear(obstacles, track, patch, at)
  }

  (leftmost, rightmost) = (min(window.from, patch.left), max(window.to, patch.right))
  var spans = List<Span>()
  for done, obstacle in obstacles {
    invariant every at in window.from..window.to {
      is_open(at, spans) == is_clear(obstacles[..done], track, patch, at)
    }

    // On a long wall, most obstacles are nowhere near the sight lines.
    if obstacle.left > rightmost or obstacle.left + obstacle.length < leftmost {
      proof far_off_hides_nothing(obstacle, track, patch, window)
      continue
    }

    proof spans_are_exact(obstacle, track, patch, window)
    if blind_span(obstacle.body(), track, patch) is some(blind) { spans.push(blind) }
    if obstacle.kind == :tree and blind_span(obstacle.trunk(), track, patch) is some(blind) {
      spans.push(blind)
    }
  }

  spans
}

// The stretches of a pass from which the whole patch is in view, with nothing in front of it.
pub fn clear_runs(pass: Pass, patch: Patch, obstacles: [Obstacle]) -> List<Span> {
  spec window = pass.window(patch)
  claim every run in result { window.from <= run.from < run.to <= window.to }
  claim every run in result {
    every at in run.from..run.to { is_clear(obstacles, pass.track, patch, at) }
  }

  claim every at in window.from..window.to {
    if is_clear(obstacles, pass.track, patch, at) {
      any run in result { run.has(at) }
    }
  }

  claim every run in result {
    run.from == window.from or not is_clear(obstacles, pass.track, patch, run.from - 1)
  }

  claim every run in result {
    run.to == window.to or not is_clear(obstacles, pass.track, patch, run.to)
  }

  claim result.sum(run => run.to - run.from)
    == range_list(window.from, window.to).count(at => is_clear(obstacles, pass.track, patch, at))

  open_runs(pass.window(patch), blind_spans(obstacles, pass.track, patch, pass.window(patch)))
}

// All the time for which the patch is wholly visible, however often that's interrupted.
pub fn whole_time(pass: Pass, patch: Patch, obstacles: [Obstacle]) -> Int {
  claim result == stopwatch(pass, patch, obstacles)

  pass.time_for(clear_runs(pass, patch, obstacles).sum(run => run.to - run.from))
}

// Whether the whole patch is in view, with nothing in front of it, from every centimeter of `look`.
pub spec fn is_unbroken(look: Span, pass: Pass, patch: Patch, obstacles: [Obstacle]) -> Bool {
  every at in look.from..look.to {
    pass.window(patch).has(at) and is_clear(obstacles, pass.track, patch, at)
  }
}

pub spec fn duration(look: Span, pass: Pass) -> Int {
  max(look.to - look.from, 0) * 360 / pass.speed
}

// The longest time for which it's wholly visible without a break.
pub fn longest_look(pass: Pass, patch: Patch, obstacles: [Obstacle]) -> Int {
  claim any look: Span {
    is_unbroken(look, pass, patch, obstacles) and duration(look, pass) == result
  }

  claim every look: Span {
    if is_unbroken(look, pass, patch, obstacles) { duration(look, pass) <= result }
  }

  claim 0 <= result <= stopwatch(pass, patch, obstacles)

  pass.time_for(longest_run(clear_runs(pass, patch, obstacles)))
}

fn longest_run(runs: [Span]) -> Int {
  claim result >= 0 and every run in runs { run.to - run.from <= result }
  claim result == 0 or any run in runs { run.to - run.from == result }

  var longest = 0
  for run in runs { longest = max(longest, run.to - run.from) }

  longest
}

// The whole time of the average passer-by, so that a busy lane counts for more than a quiet one.
pub fn average_time(passes: [Pass], patch: Patch, obstacles: [Obstacle]) -> Int {
  claim result
    == passes.sum(pass => pass.people * stopwatch(pass, patch, obstacles)) / max(crowd(passes), 1)

  var total = 0
  for done, pass in passes {
    invariant total
      == passes[..done].sum(other => other.people * stopwatch(other, patch, obstacles))

    total += pass.people * whole_time(pass, patch, obstacles)
  }

  total / max(crowd(passes), 1)
}

// How many people pass in an hour.
pub fn crowd(passes: [Pass]) -> Int { passes.sum(pass => Int(pass.people)) }

// A panel counts as wholly visible just while it's in view and no obstacle hides any of it, which
// is when no sight line to any point of it touches any of the blocks that are drawn.
pub proof fn a_clear_run_is_where_nothing_is_hidden(
  pass: Pass,
  patch: Patch,
  obstacles: [Obstacle],
  at: Int,
) {
  claim (any run in clear_runs(pass, patch, obstacles) { run.has(at) })
    == (pass.window(patch).has(at) and every obstacle in obstacles {
      every block in obstacle.blocks() { not is_in_the_way(block, pass.track, patch, at) }
    })
}

// Adding obstacles, anywhere in the list, never increases any of the viewing times.
pub proof fn obstacles_never_add_time(
  passes: [Pass],
  pass: Pass,
  patch: Patch,
  fewer: [Obstacle],
  more: [Obstacle],
) {
  require every obstacle in fewer { more.has(obstacle) }
  claim whole_time(pass, patch, more) <= whole_time(pass, patch, fewer)
  claim longest_look(pass, patch, more) <= longest_look(pass, patch, fewer)
  claim average_time(passes, patch, more) <= average_time(passes, patch, fewer)

  stopwatch_never_gains(pass, patch, fewer, more)
  longest_run_never_grows(pass, patch, fewer, more)
  average_never_grows(passes, patch, fewer, more)
}

// Each lane sees a box for at least as long as its whole panel, in all and at one look.
pub proof fn a_box_is_seen_as_long_as_its_panel(
  pass: Pass,
  box: Patch,
  panel: Patch,
  obstacles: [Obstacle],
) {
  require is_inside(box, panel)
  claim whole_time(pass, box, obstacles) >= whole_time(pass, panel, obstacles)
  claim longest_look(pass, box, obstacles) >= longest_look(pass, panel, obstacles)

  a_clear_panel_has_clear_boxes(pass.track, box, panel, obstacles)
  (wide, narrow) = (pass.window(box), pass.window(panel))
  count_at_most(
    range_list(narrow.from, narrow.to),
    at => is_clear(obstacles, pass.track, panel, at),
    at => is_clear(obstacles, pass.track, box, at),
  )
  if narrow.from < narrow.to {
    range_list_join(wide.from, narrow.from, narrow.to)
    range_list_join(wide.from, narrow.to, wide.to)
  }
}
