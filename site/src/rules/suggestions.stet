// Better places nearby for a panel.
import ./layout { lay_out }
import ./sight { Patch }
import ./street { Scene, Score }
import ./wall { Design, Id, Wall, are_apart }

part proofs/suggestions

const step = 50
const most_suggestions = 3

// Less than this many milliseconds isn't worth moving for.
pub const least_gain = 200

pub type Radius = Int where 0 <= it <= 10_000

// `moving` is the panel that would move, if it's on the wall already. It isn't in its own way.
pub data Search { patch: Patch, design: Design, moving: Id?, radius: Radius }

pub data Suggestion { patch: Patch, score: Score }

// The time that stretches are compared by, which is the picture's if that has a box.
fn ranking_time(score: Score) -> Int {
  claim if score.picture is some(time) { result == time } else { result == score.time }

  score.picture else score.time
}

// More readers come first, and then more time.
pub fn is_better(score: Score, than: Score) -> Bool {
  claim if score.readers != than.readers { result == (score.readers > than.readers) }
  claim if score.readers == than.readers {
    result == (ranking_time(score) - ranking_time(than) >= 200)
  }

  score.readers > than.readers
    or (score.readers == than.readers and ranking_time(score) >= ranking_time(than) + least_gain)
}

// The same panel, slid along to a free stretch within the radius.
spec fn is_allowed(patch: Patch, search: Search, wall: Wall) -> Bool {
  patch.right - patch.left == search.patch.right - search.patch.left
    and patch.bottom == search.patch.bottom
    and patch.top == search.patch.top
    and (patch.left - search.patch.left).abs() <= search.radius
    and wall.is_free(patch, search.moving)
}

// An allowed stretch that's a whole number of half meters away, or is flush with something.
spec fn is_tried(patch: Patch, search: Search, wall: Wall) -> Bool {
  is_allowed(patch, search, wall)
    and ((patch.left - search.patch.left) % 50 == 0
      or wall.is_flush(patch.left, patch.right - patch.left))
}

spec fn share_a_centimeter(a: Patch, b: Patch) -> Bool {
  max(a.left, b.left) < min(a.right, b.right)
}

// Whether `a` may be listed before `b`: by readers, then tenths of a second, and then nearness.
spec fn may_precede(a: Suggestion, b: Suggestion, origin: Int) -> Bool {
  if a.score.readers != b.score.readers { return a.score.readers > b.score.readers }
  (a_time, b_time) = (ranking_time(a.score), ranking_time(b.score))
  if a_time / 100 != b_time / 100 { return a_time > b_time }
  (a.patch.left - origin).abs() <= (b.patch.left - origin).abs()
}

spec fn are_separate_and_in_order(listed: [Suggestion], origin: Int) -> Bool {
  every later in 0..listed.size {
    every earlier in 0..later {
      may_precede(listed[earlier], listed[later], origin)
        and not share_a_centimeter(listed[earlier].patch, listed[later].patch)
    }
  }
}

// A stretch is accounted for if it's listed, or overlaps one that's listed and is as good, or if
// the list is full of ones that are as good.
spec fn accounts_for(listed: [Suggestion], other: Suggestion, origin: Int) -> Bool {
  (any kept in listed {
    share_a_centimeter(kept.patch, other.patch) and may_precede(kept, other, origin)
  }) or (listed.size == 3 and every kept in listed { may_precede(kept, other, origin) })
}

// Returns up to three separate stretches, with the best first. If the panel can't go where it is,
// any free stretch is an improvement.
pub fn suggest(search: Search, wall: Wall, scene: Scene) -> List<Suggestion> {
  claim every found in result { is_allowed(found.patch, search, wall) }
  claim every found in result { found.score == scene.score(found.patch, search.design) }
  claim if wall.is_free(search.patch, search.moving) {
    every found in result {
      is_better(found.score, scene.score(search.patch, search.design))
    }
  }

  claim result.size <= 3 and are_separate_and_in_order(result, search.patch.left)

  // Words that don't fit where they are aren't promised readers anywhere else.
  claim lay_out(search.design, search.patch).fits
    or every found in result { found.score.readers == 0 }

  // Nothing that's tried and is worth moving to is passed over.
  claim every patch: Patch {
    if is_tried(patch, search, wall) and scene.score(patch, search.design) returns score {
      if is_better(score, scene.score(search.patch, search.design))
          or not wall.is_free(search.patch, search.moving) {
        accounts_for(result, Suggestion { patch, score }, search.patch.left)
      }
    }
  }

  // Painters who take the first suggestion, or stay put when there's none, miss nothing that's
  // tried.
  claim every patch: Patch {
    if is_tried(patch, search, wall) and scene.score(patch, search.design) returns score {
      not is_better(score, result.first()?.score else scene.score(search.patch, search.design))
    }
  }

  // They're told that there's no room only if there's none at any centimeter within the radius.
  claim if not wall.is_free(search.patch, search.moving) {
    result.is_empty() == not any patch: Patch { is_allowed(patch, search, wall) }
  }

  present = scene.score(search.patch, search.design)
  must_move = wall.conflict(search.patch, search.moving) is not none
  var found = List<Suggestion>()
  starts = starts_to_try(search, wall)
  for done, left in starts {
    invariant every patch: Patch {
      if is_allowed(patch, search, wall) and starts[..done].has(patch.left) {
        (not must_move or found.size > 0)
          and if scene.score(patch, search.design) returns score {
            if must_move or is_better(score, present) { found.has(Suggestion { patch, score }) }
          }
      }
    }

    patch = slide(search, left, wall) else continue
    score = scene.score(patch, search.design)

    // The boxes go along, so words that don't fit here don't fit there. The proof holds without
    // this step, but only by a much longer search.
    prove lay_out(search.design, search.patch).fits or score.readers == 0
    if must_move or is_better(score, present) { found.push(Suggestion { patch, score }) }
  }

  proof some_allowed_stretch_is_tried(search, wall)
  best_few(found, search.patch.left)
}

// Every half meter is tried, and so is each edge, in case the panel only just fits a gap.
fn starts_to_try(search: Search, wall: Wall) -> List<Int> {
  claim every patch: Patch {
    if is_tried(patch, search, wall) { result.has(patch.left) }
  }

  steps = search.radius / step
  grid = List.filled_by(2 * steps + 1, i => search.patch.left + (i - steps) * step)
  prove every patch: Patch {
    if is_allowed(patch, search, wall) and (patch.left - search.patch.left) % 50 == 0 {
      grid[(patch.left - search.patch.left) / 50 + steps] == patch.left
    }
  }

  grid + wall.flush_starts(search.patch.width())
}

fn slide(search: Search, left: Int, wall: Wall) -> Patch? {
  claim every patch: Patch {
    (result == patch) == (patch.left == left and is_allowed(patch, search, wall))
  }

  right = left + search.patch.width()
  if left < 0 or right > wall.length or (left - search.patch.left).abs() > search.radius {
    return none
  }

  patch = Patch { ..search.patch, left, right }
  if wall.conflict(patch, search.moving) is not none { return none }
  patch
}

// Of two that are as good, to the tenth of a second that's shown, the nearer comes first.
fn best_few(take found: List<Suggestion>, origin: Int) -> List<Suggestion> {
  claim every kept in result { (old found).has(kept) }
  claim result.size <= 3 and are_separate_and_in_order(result, origin)
  claim every other in old found { accounts_for(result, other, origin) }

  found.sort_by(
    it => (-it.score.readers, -(ranking_time(it.score) / 100), (it.patch.left - origin).abs())
  )
  var best = List<Suggestion>()
  for done, next in found {
    invariant best.size <= 3 and are_separate_and_in_order(best, origin)
    invariant every kept in best { found[..done].has(kept) }
    invariant every other in found[..done] { accounts_for(best, other, origin) }

    is_separate = best.all(
      kept => are_apart(kept.patch.left, kept.patch.right, next.patch.left, next.patch.right)
    )
    if is_separate and best.size < most_suggestions { best.push(next) }
  }

  best
}
