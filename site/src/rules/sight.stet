// Sight lines from a traveler's eye to the wall, and where a solid block gets in their way.
//
// Lengths are whole centimeters and all the arithmetic is exact, so no thin pole can slip between
// two sampled rays. Left and right are as the wall is seen from the street.
import ./span { Span }

part proofs/sight

pub const longest = 200_000

pub type Cm = Int where 0 <= it <= longest
pub type Along = Int where -longest <= it <= longest
pub type Depth = Int where 1 <= it <= longest

// A rectangle on the wall.
pub data Patch { left: Cm, right: Cm, bottom: Cm, top: Cm } where left < right and bottom < top

// A solid box. `near` and `far` are measured out from the wall. It may stand beyond either end.
pub data Block { left: Along, right: Along, near: Depth, far: Depth, bottom: Cm, top: Cm }

// The line that a traveler's eye moves along, which is parallel to the wall.
pub data Track { distance: Depth, height: Cm }

// How far along a sight line a point is, where 0 is on the wall and 1 is at the eye.
pub data Share { part: Depth, whole: Depth }

// The shares from `first` to `last`, with both included.
data Slice { first: Share, last: Share }

pub fn Patch.width(self) -> Int { @right - @left }

pub fn Patch.middle(self) -> Int { (@left + @right) / 2 }

fn Share.is_at_most(self, other: Share) -> Bool { @part * other.whole <= other.part * @whole }

// Keeps the shares of the slice for which `share * rise <= room`.
fn Slice.keep(self, rise: Int, room: Int) -> Slice? {
  keeps_first = @first.part * rise <= @first.whole * room
  keeps_last = @last.part * rise <= @last.whole * room
  if keeps_first and keeps_last { return self }
  if keeps_first {
    return Slice { ..self, last: Share { part: room, whole: rise } }
  }

  if keeps_last {
    return Slice { ..self, first: Share { part: -room, whole: -rise } }
  }

  none
}

// Returns the part of the way to the eye in which some sight line to the patch is at the block's
// depth and height. That's the same wherever the traveler is along the street.
fn slice_in_the_way(block: Block, track: Track, patch: Patch) -> Slice? {
  first = Share { part: block.near, whole: track.distance }
  last = Share { part: min(block.far, track.distance), whole: track.distance }
  if not first.is_at_most(last) { return none }

  // The lowest sight line mustn't pass over the block, nor the highest pass under it.
  slice = Slice { first, last }
  not_over = try slice.keep(track.height - patch.bottom, block.top - patch.bottom)
  not_over.keep(patch.top - track.height, patch.top - block.bottom)
}

// Returns the positions along the track from which the block hides any of the patch.
pub fn blind_span(block: Block, track: Track, patch: Patch) -> Span? {
  slice = try slice_in_the_way(block, track, patch)

  // It begins where the patch's right edge lines up with the block's left, and ends the other way.
  before = patch.right - block.left
  after = block.right - patch.left
  Span {
    from: patch.right - max(project(before, slice.first), project(before, slice.last)),
    to: patch.left + max(project(after, slice.first), project(after, slice.last)) + 1,
  }
}

// A sight line that has moved sideways by `offset` at this share has moved by the result at the
// eye.
fn project(offset: Int, share: Share) -> Int { (offset * share.whole).floor_div(share.part) }

// Whether the point at `share` of the way from `on_wall` to `at_eye` is from `low` to `high`.
spec fn is_between(low: Int, high: Int, on_wall: Int, at_eye: Int, share: Share) -> Bool {
  moved = share.part * (at_eye - on_wall)
  share.whole * (low - on_wall) <= moved <= share.whole * (high - on_wall)
}

// This is what it means for a block to be in the way: the straight line from the point (x, z) on
// the wall to the eye of a traveler who is `at` that position has a point that's in the block.
pub spec fn crosses(block: Block, track: Track, at: Int, x: Int, z: Int, share: Share) -> Bool {
  share.part <= share.whole
    and is_between(block.left, block.right, x, at, share)
    and is_between(block.near, block.far, 0, track.distance, share)
    and is_between(block.bottom, block.top, z, track.height, share)
}

// If a block crosses the sight line to any point of the patch, the traveler is in its blind span.
pub proof fn nothing_slips_through(
  block: Block,
  track: Track,
  patch: Patch,
  at: Int,
  x: Int,
  z: Int,
  share: Share,
) {
  require patch.left <= x <= patch.right and patch.bottom <= z <= patch.top
  require crosses(block, track, at, x, z, share)
  claim blind_span(block, track, patch) is some(blind) and blind.has(at)

  crossing_is_in_slice(block, track, patch, at, x, z, share)
  if slice_in_the_way(block, track, patch) is some(slice) {
    // The sight line lies between those to the patch's two edges, which bound the span.
    mul_monotonic(x, patch.right, share.whole - share.part)
    mul_monotonic(patch.left, x, share.whole - share.part)
    within_projection(slice, share, patch.right - at, patch.right - block.left)
    within_projection(slice, share, at - patch.left, block.right - patch.left)
  }
}

// A block that's off to one side of the patch hides it only from those who are at least as far off.
pub proof fn blind_spans_point_away(block: Block, track: Track, patch: Patch) {
  claim if blind_span(block, track, patch) is some(blind) {
    (block.left <= patch.right or blind.from >= block.left)
      and (block.right >= patch.left or blind.to <= block.right + 1)
  }

  slice_ends_by_the_eye(block, track, patch)
  if slice_in_the_way(block, track, patch) is some(slice) {
    projection_magnifies(slice, patch.right - block.left)
    projection_magnifies(slice, block.right - patch.left)
  }
}
