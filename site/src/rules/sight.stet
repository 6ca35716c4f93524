// Sight lines from a traveler's eye to the wall, and where a solid block gets in their way.
//
// Lengths are whole centimeters and all the arithmetic is exact, so no thin pole can slip between
// two sampled rays. Left and right are as the wall is seen from the street.
import ./span { Span }

part proofs/sight

pub const longest = 200_000

pub type Cm = Int where 0 <= it <= longest
pub type Along = Int where -longest <= it <= longest
pub type Depth = Int where 1 <= it <= longest

// A rectangle on the wall.
pub data Patch { left: Cm, right: Cm, bottom: Cm, top: Cm } where left < right and bottom < top

// A solid box. `near` and `far` are measured out from the wall. It may stand beyond either end.
pub data Block { left: Along, right: Along, near: Depth, far: Depth, bottom: Cm, top: Cm }
  where left <= right and near <= far and bottom <= top

// The line that a traveler's eye moves along, which is parallel to the wall.
pub data Track { distance: Depth, height: Cm }

// How far along a sight line a point is, where 0 is on the wall and 1 is at the eye.
pub data Share { part: Depth, whole: Depth }

// The shares from `first` to `last`, with both included.
data Slice { first: Share, last: Share }

pub fn Patch.width(self) -> Int { @right - @left }

pub fn Patch.height(self) -> Int { @top - @bottom }

pub fn Patch.middle(self) -> Int { (@left + @right) / 2 }

pub spec fn is_inside(box: Patch, panel: Patch) -> Bool {
  panel.left <= box.left
    and box.right <= panel.right
    and panel.bottom <= box.bottom
    and box.top <= panel.top
}

fn Share.is_at_most(self, other: Share) -> Bool { @part * other.whole <= other.part * @whole }

// Keeps the shares of the slice for which `share * rise <= room`.
fn Slice.keep(self, rise: Int, room: Int) -> Slice? {
  proved require @first.is_at_most(@last) and rise.abs() <= longest and room.abs() <= longest
  claim never panics
  claim if result is some(kept) { kept.first.is_at_most(kept.last) }

  proof turning_point_is_a_share(self, rise, room)
  keeps_first = @first.part * rise <= @first.whole * room
  keeps_last = @last.part * rise <= @last.whole * room
  if keeps_first and keeps_last { return self }
  if keeps_first {
    return Slice { ..self, last: Share { part: room, whole: rise } }
  }

  if keeps_last {
    return Slice { ..self, first: Share { part: -room, whole: -rise } }
  }

  none
}

// Returns the part of the way to the eye in which some sight line to the patch is at the block's
// depth and height. That's the same wherever the traveler is along the street.
fn slice_in_the_way(block: Block, track: Track, patch: Patch) -> Slice? {
  first = Share { part: block.near, whole: track.distance }
  last = Share { part: min(block.far, track.distance), whole: track.distance }
  if not first.is_at_most(last) { return none }

  // The lowest sight line mustn't pass over the block, nor the highest pass under it.
  slice = Slice { first, last }
  not_over = try slice.keep(track.height - patch.bottom, block.top - patch.bottom)
  not_over.keep(patch.top - track.height, patch.top - block.bottom)
}

// Returns the positions along the track from which the block hides any of the patch.
pub fn blind_span(block: Block, track: Track, patch: Patch) -> Span? {
  claim never panics

  slice = try slice_in_the_way(block, track, patch)

  // It begins where the patch's right edge lines up with the block's left, and ends the other way.
  before = patch.right - block.left
  after = block.right - patch.left
  Span {
    from: patch.right - max(project(before, slice.first), project(before, slice.last)),
    to: patch.left + max(project(after, slice.first), project(after, slice.last)) + 1,
  }
}

// A sight line that has moved sideways by `offset` at this share has moved by the result at the
// eye.
fn project(offset: Int, share: Share) -> Int { (offset * share.whole).floor_div(share.part) }

// An exact number of any size, so that the claims cover every point and not just whole centimeters.
pub spec data Fraction { part: Int, whole: Int } where whole > 0

// The point that's `share` of the way along the straight line from (x, z) on the wall to the eye.
pub spec data Point { x: Fraction, z: Fraction, share: Fraction }

spec fn Fraction.is_within(self, low: Int, high: Int) -> Bool {
  low * @whole <= @part <= high * @whole
}

// The number that's this share of the way from `on_wall` to `at_eye`.
spec fn Fraction.of_the_way(self, on_wall: Fraction, at_eye: Int) -> Fraction {
  Fraction {
    part: (@whole - @part) * on_wall.part + @part * at_eye * on_wall.whole,
    whole: @whole * on_wall.whole,
  }
}

// Whether the point is on a sight line from the patch to the eye, and is in the block.
spec fn Point.is_blocked(self, block: Block, track: Track, patch: Patch, at: Int) -> Bool {
  @x.is_within(patch.left, patch.right)
    and @z.is_within(patch.bottom, patch.top)
    and @share.is_within(0, 1)
    and @share.of_the_way(@x, at).is_within(block.left, block.right)
    and @share.of_the_way(Fraction { part: 0, whole: 1 }, track.distance)
      .is_within(block.near, block.far)
    and @share.of_the_way(@z, track.height).is_within(block.bottom, block.top)
}

// This is what it means for a block to hide some of the patch from a traveler who is `at` this
// position. It calls none of the code.
pub spec fn is_in_the_way(block: Block, track: Track, patch: Patch, at: Int) -> Bool {
  opaque
  any point: Point { point.is_blocked(block, track, patch, at) }
}

// A blind span holds every position from which the block hides something, and no others.
pub proof fn blind_spans_are_exact(block: Block, track: Track, patch: Patch, at: Int) {
  claim (blind_span(block, track, patch) is some(blind) and blind.has(at))
    == is_in_the_way(block, track, patch, at)

  prove every point: Point {
    if point.is_blocked(block, track, patch, at) {
      blind_span(block, track, patch) is some(blind) and blind.has(at)
    }
  } by {
    blocked_point_is_in_section(block, track, patch, at, point)
    nothing_slips_through(block, track, patch, at, point.share)
  }

  if blind_span(block, track, patch) is some(blind) and blind.has(at) {
    share = share_that_meets(block, track, patch, at)
    prove blocked_point(block, track, patch, at, share).is_blocked(block, track, patch, at)
  }
}

// A block that's off to one side of the patch hides it only from those who are at least as far off.
pub proof fn blind_spans_point_away(block: Block, track: Track, patch: Patch) {
  claim if blind_span(block, track, patch) is some(blind) {
    (block.left <= patch.right or blind.from >= block.left)
      and (block.right >= patch.left or blind.to <= block.right + 1)
  }

  slice_ends_by_the_eye(block, track, patch)
  if slice_in_the_way(block, track, patch) is some(slice) {
    projection_magnifies(slice, patch.right - block.left)
    projection_magnifies(slice, block.right - patch.left)
  }
}

// A sight line to a box is one to its panel too.
pub proof fn what_hides_a_box_hides_its_panel(
  block: Block,
  track: Track,
  box: Patch,
  panel: Patch,
  at: Int,
) {
  require is_inside(box, panel)
  claim if is_in_the_way(block, track, box, at) { is_in_the_way(block, track, panel, at) }
}
