// The lemmas behind the claims about viewing times.
part of viewing

proof fn spans_are_exact(obstacle: Obstacle, track: Track, patch: Patch, window: Span) {
  claim every at in window.from..window.to {
    is_hidden_by(obstacle, track, patch, at)
      == ((blind_span(obstacle.body(), track, patch) is some(body) and body.has(at))
        or (obstacle.kind == :tree
          and blind_span(obstacle.trunk(), track, patch) is some(trunk)
          and trunk.has(at)))
  } by {
    sight.blind_spans_are_exact(obstacle.body(), track, patch, at)

    // A trunk is one more block.
    sight.blind_spans_are_exact(obstacle.trunk(), track, patch, at)
  }
}

proof fn far_off_hides_nothing(obstacle: Obstacle, track: Track, patch: Patch, window: Span) {
  require obstacle.left > max(window.to, patch.right)
    or obstacle.left + obstacle.length < min(window.from, patch.left)
  claim every at in window.from..window.to { not is_hidden_by(obstacle, track, patch, at) }

  spans_are_exact(obstacle, track, patch, window)
  sight.blind_spans_point_away(obstacle.body(), track, patch)

  // A trunk is under its crown, so it's at least as far off.
  sight.blind_spans_point_away(obstacle.trunk(), track, patch)
}

pub proof fn stopwatch_never_gains(pass: Pass, patch: Patch, fewer: [Obstacle], more: [Obstacle]) {
  require every obstacle in fewer { more.has(obstacle) }
  claim stopwatch(pass, patch, more) <= stopwatch(pass, patch, fewer)

  window = pass.window(patch)
  count_at_most(
    range_list(window.from, window.to),
    at => is_clear(more, pass.track, patch, at),
    at => is_clear(fewer, pass.track, patch, at),
  )
}

pub proof fn average_never_grows(
  passes: [Pass],
  patch: Patch,
  fewer: [Obstacle],
  more: [Obstacle],
) {
  require every obstacle in fewer { more.has(obstacle) }
  claim passes.sum(pass => pass.people * stopwatch(pass, patch, more))
    <= passes.sum(pass => pass.people * stopwatch(pass, patch, fewer))

  prove every pass in passes {
    pass.people * stopwatch(pass, patch, more) <= pass.people * stopwatch(pass, patch, fewer)
  } by {
    stopwatch_never_gains(pass, patch, fewer, more)
  }
}

proof fn count_at_most(places: [Int], strict: fn(Int) -> Bool, loose: fn(Int) -> Bool) {
  require every at in places {
    if strict(at) { loose(at) }
  }

  claim places.count(strict) <= places.count(loose)

  if places.size > 0 { count_at_most(places[1..], strict, loose) }
}

// Each run that's clear of more obstacles lies inside one that's clear of fewer.
proof fn longest_run_never_grows(pass: Pass, patch: Patch, fewer: [Obstacle], more: [Obstacle]) {
  require every obstacle in fewer { more.has(obstacle) }
  claim longest_run(clear_runs(pass, patch, more)) <= longest_run(clear_runs(pass, patch, fewer))

  outer_runs = clear_runs(pass, patch, fewer)
  prove every inner in clear_runs(pass, patch, more) {
    any outer in outer_runs { outer.from <= inner.from and inner.to <= outer.to }
  } by {
    prove every at in inner.from..inner.to { is_clear(fewer, pass.track, patch, at) }
    prove is_clear(fewer, pass.track, patch, inner.from)
  }
}

proof fn a_clear_panel_has_clear_boxes(
  track: Track,
  box: Patch,
  panel: Patch,
  obstacles: [Obstacle],
) {
  require is_inside(box, panel)
  claim every at: Int {
    if is_clear(obstacles, track, panel, at) { is_clear(obstacles, track, box, at) }
  } by {
    prove every obstacle in obstacles {
      if is_hidden_by(obstacle, track, box, at) { is_hidden_by(obstacle, track, panel, at) }
    } by {
      sight.what_hides_a_box_hides_its_panel(obstacle.body(), track, box, panel, at)

      // A tree's trunk can hide a box too.
      sight.what_hides_a_box_hides_its_panel(obstacle.trunk(), track, box, panel, at)
    }
  }
}
