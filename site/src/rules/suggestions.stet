// Better places nearby for a panel.
import ./reading { Lettering }
import ./sight { Patch }
import ./street { Scene, Score }
import ./wall { Id, Wall, are_apart }

const step = 50
const most_suggestions = 3

// Less than this many milliseconds isn't worth moving for.
const least_gain = 200

pub type Radius = Int where 0 <= it <= 10_000

// `moving` is the panel that would move, if it's on the wall already. It isn't in its own way.
pub data Search { patch: Patch, lettering: Lettering, moving: Id?, radius: Radius }

pub data Suggestion { patch: Patch, score: Score }

// More readers come first, and then more time.
pub fn is_better(score: Score, than: Score) -> Bool {
  score.readers > than.readers
    or (score.readers == than.readers and score.time >= than.time + least_gain)
}

// The same panel, slid along to a free stretch within the radius.
spec fn is_allowed(patch: Patch, search: Search, wall: Wall) -> Bool {
  patch.right - patch.left == search.patch.right - search.patch.left
    and patch.bottom == search.patch.bottom
    and patch.top == search.patch.top
    and (patch.left - search.patch.left).abs() <= search.radius
    and wall.is_free(patch, search.moving)
}

// Returns up to three separate stretches, with the best first. If the panel can't go where it is,
// any free stretch is an improvement.
pub fn suggest(search: Search, wall: Wall, scene: Scene) -> List<Suggestion> {
  claim every found in result { is_allowed(found.patch, search, wall) }
  claim every found in result { found.score == scene.score(found.patch, search.lettering) }
  claim if wall.is_free(search.patch, search.moving) {
    every found in result {
      is_better(found.score, scene.score(search.patch, search.lettering))
    }
  }

  present = scene.score(search.patch, search.lettering)
  must_move = wall.conflict(search.patch, search.moving) is not none
  var found = List<Suggestion>()
  for left in starts_to_try(search, wall) {
    patch = slide(search, left, wall) else continue
    score = scene.score(patch, search.lettering)
    if must_move or is_better(score, present) { found.push(Suggestion { patch, score }) }
  }

  best_few(found, search.patch.left)
}

// Every half meter is tried, and so is each edge, in case the panel only just fits a gap.
fn starts_to_try(search: Search, wall: Wall) -> List<Int> {
  steps = search.radius / step
  List.filled_by(2 * steps + 1, i => search.patch.left + (i - steps) * step)
    + wall.flush_starts(search.patch.width())
}

fn slide(search: Search, left: Int, wall: Wall) -> Patch? {
  claim if result is some(patch) { is_allowed(patch, search, wall) }

  right = left + search.patch.width()
  if left < 0 or right > wall.length or (left - search.patch.left).abs() > search.radius {
    return none
  }

  patch = Patch { ..search.patch, left, right }
  if wall.conflict(patch, search.moving) is not none { return none }
  patch
}

// Of two that are as good, to the tenth of a second that's shown, the nearer comes first.
fn best_few(take found: List<Suggestion>, origin: Int) -> List<Suggestion> {
  claim every kept in result { (old found).has(kept) }

  found.sort_by(it => (-it.score.readers, -(it.score.time / 100), (it.patch.left - origin).abs()))
  var best = List<Suggestion>()
  for next in found {
    is_separate = best.all(
      kept => are_apart(kept.patch.left, kept.patch.right, next.patch.left, next.patch.right)
    )
    if is_separate and best.size < most_suggestions { best.push(next) }
  }

  best
}
