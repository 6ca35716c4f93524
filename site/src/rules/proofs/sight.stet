// The lemmas behind the claims about blind spans.
//
// The sight lines to a patch fill a pyramid, whose section at each share of the way is a rectangle.
// A block is in the way just if it meets some section, and each direction goes through that.
part of sight

spec fn Share.exact(self) -> Fraction { Fraction { part: @part, whole: @whole } }

spec fn Slice.has(self, share: Fraction) -> Bool {
  @first.part * share.whole <= share.part * @first.whole
    and share.part * @last.whole <= @last.part * share.whole
}

// Whether `share * rise <= room`.
spec fn Fraction.keeps(self, rise: Int, room: Int) -> Bool { @part * rise <= @whole * room }

// Along one axis, whether the section of the lines from `from..=to` meets `low..=high`.
spec fn overlaps(from: Int, to: Int, at_eye: Int, low: Int, high: Int, share: Fraction) -> Bool {
  share.keeps(at_eye - from, high - from) and share.keeps(to - at_eye, to - low)
}

spec fn is_level(block: Block, track: Track, patch: Patch, share: Fraction) -> Bool {
  0 < share.part <= share.whole
    and block.near * share.whole <= share.part * track.distance <= block.far * share.whole
    and overlaps(patch.bottom, patch.top, track.height, block.bottom, block.top, share)
}

spec fn meets(block: Block, track: Track, patch: Patch, at: Int, share: Fraction) -> Bool {
  is_level(block, track, patch, share)
    and overlaps(patch.left, patch.right, at, block.left, block.right, share)
}

// From a point to its section.

proof fn blocked_point_is_in_section(
  block: Block,
  track: Track,
  patch: Patch,
  at: Int,
  point: Point,
) {
  require point.is_blocked(block, track, patch, at)
  claim meets(block, track, patch, at, point.share)

  line_is_in_section(patch.left, patch.right, at, block.left, block.right, point.share, point.x)
  line_is_in_section(
    patch.bottom, patch.top, track.height, block.bottom, block.top, point.share, point.z,
  )
}

proof fn line_is_in_section(
  from: Int,
  to: Int,
  at_eye: Int,
  low: Int,
  high: Int,
  share: Fraction,
  start: Fraction,
) {
  require start.is_within(from, to) and share.is_within(0, 1)
  require share.of_the_way(start, at_eye).is_within(low, high)
  claim overlaps(from, to, at_eye, low, high, share)

  mul_monotonic(from * start.whole, start.part, share.whole - share.part)
  mul_monotonic(start.part, to * start.whole, share.whole - share.part)
}

// From a section to a point.

spec fn blocked_point(block: Block, track: Track, patch: Patch, at: Int, share: Fraction) -> Point {
  opaque

  require meets(block, track, patch, at, share)
  claim result.is_blocked(block, track, patch, at)

  Point {
    x: start_that_hits(patch.left, patch.right, at, block.left, block.right, share),
    z: start_that_hits(patch.bottom, patch.top, track.height, block.bottom, block.top, share),
    share,
  }
}

// The first line hits unless it falls short, and then the one that's aimed at `low` does.
spec fn start_that_hits(
  from: Int,
  to: Int,
  at_eye: Int,
  low: Int,
  high: Int,
  share: Fraction,
) -> Fraction {
  opaque

  require from <= to and low <= high and share.is_within(0, 1)
  require overlaps(from, to, at_eye, low, high, share)
  claim result.is_within(from, to) and share.of_the_way(result, at_eye).is_within(low, high)

  if share.keeps(from - at_eye, from - low) { return Fraction { part: from, whole: 1 } }
  Fraction { part: share.whole * low - share.part * at_eye, whole: share.whole - share.part }
}

// Between sections and the blind span.

proof fn nothing_slips_through(block: Block, track: Track, patch: Patch, at: Int, share: Fraction) {
  require meets(block, track, patch, at, share)
  claim blind_span(block, track, patch) is some(blind) and blind.has(at)

  slice_is_exact(block, track, patch, share)
  if slice_in_the_way(block, track, patch) is some(slice) {
    within_projection(slice, share, patch.right - at, patch.right - block.left)
    within_projection(slice, share, at - patch.left, block.right - patch.left)
  }
}

// If neither end of the slice meets the block, the section passes from one side of it to the other
// in between, and so there's a share at which its right edge touches the block's left.
spec fn share_that_meets(block: Block, track: Track, patch: Patch, at: Int) -> Fraction {
  opaque

  require blind_span(block, track, patch) is some(blind) and blind.has(at)
  claim meets(block, track, patch, at, result)

  slice = slice_in_the_way(block, track, patch) else never
  (first, last) = (slice.first.exact(), slice.last.exact())
  proof slice_ends_by_the_eye(block, track, patch)
  proof slice_is_exact(block, track, patch, first)
  proof slice_is_exact(block, track, patch, last)
  if overlaps(patch.left, patch.right, at, block.left, block.right, first) { return first }
  if overlaps(patch.left, patch.right, at, block.left, block.right, last) { return last }

  (moved, before) = (patch.right - at, patch.right - block.left)
  proof projection_is_tight(slice, moved, before)
  proof projection_is_tight(slice, at - patch.left, block.right - patch.left)
  proof mul_monotonic(patch.left, patch.right, first.whole - first.part)
  proof mul_monotonic(patch.left, patch.right, last.whole - last.part)
  prove first.keeps(moved, before) != last.keeps(moved, before)
  touch = turning_point(slice, moved, before)
  proof slice_is_exact(block, track, patch, touch)
  proof mul_monotonic(patch.left, patch.right, touch.whole - touch.part)
  proof mul_monotonic(block.left, block.right, touch.whole)
  touch
}

spec fn turning_point(slice: Slice, rise: Int, room: Int) -> Fraction {
  opaque

  require slice.first.is_at_most(slice.last)
  require slice.first.exact().keeps(rise, room) != slice.last.exact().keeps(rise, room)
  claim slice.has(result) and result.part * rise == result.whole * room

  if rise > 0 {
    Fraction { part: room, whole: rise }
  } else {
    Fraction { part: -room, whole: -rise }
  }
}

proof fn turning_point_is_a_share(slice: Slice, rise: Int, room: Int) {
  require slice.first.is_at_most(slice.last)

  spec keeps_first = slice.first.exact().keeps(rise, room)
  spec keeps_last = slice.last.exact().keeps(rise, room)
  claim if keeps_first and not keeps_last { rise > 0 and room > 0 }
  claim if keeps_last and not keeps_first { rise < 0 and room < 0 }
}

proof fn slice_is_exact(block: Block, track: Track, patch: Patch, share: Fraction) {
  claim (slice_in_the_way(block, track, patch) is some(slice) and slice.has(share))
    == is_level(block, track, patch, share)

  first = Share { part: block.near, whole: track.distance }
  last = Share { part: min(block.far, track.distance), whole: track.distance }
  slice = Slice { first, last }
  prove slice.has(share)
    == (0 < share.part <= share.whole
      and block.near * share.whole <= share.part * track.distance <= block.far * share.whole)
  if first.is_at_most(last) {
    keep_is_exact(slice, share, track.height - patch.bottom, block.top - patch.bottom)
    if slice.keep(track.height - patch.bottom, block.top - patch.bottom) is some(not_over) {
      // The second test is made on what the first one left.
      keep_is_exact(not_over, share, patch.top - track.height, patch.top - block.bottom)
    }
  }
}

proof fn keep_is_exact(slice: Slice, share: Fraction, rise: Int, room: Int) {
  require slice.first.is_at_most(slice.last) and rise.abs() <= longest and room.abs() <= longest
  claim (slice.keep(rise, room) is some(kept) and kept.has(share))
    == (slice.has(share) and share.keeps(rise, room))
}

proof fn within_projection(slice: Slice, share: Fraction, moved: Int, offset: Int) {
  require slice.has(share) and share.keeps(moved, offset)
  require offset.abs() <= 2 * longest
  claim moved <= max(project(offset, slice.first), project(offset, slice.last))
}

proof fn projection_is_tight(slice: Slice, moved: Int, offset: Int) {
  require offset.abs() <= 2 * longest
  require moved <= max(project(offset, slice.first), project(offset, slice.last))
  claim slice.first.exact().keeps(moved, offset) or slice.last.exact().keeps(moved, offset)
}

spec fn Slice.ends_by_the_eye(self) -> Bool {
  @first.part <= @first.whole and @last.part <= @last.whole
}

proof fn slice_ends_by_the_eye(block: Block, track: Track, patch: Patch) {
  claim if slice_in_the_way(block, track, patch) is some(slice) {
    slice.ends_by_the_eye() and slice.first.is_at_most(slice.last)
  }

  first = Share { part: block.near, whole: track.distance }
  last = Share { part: min(block.far, track.distance), whole: track.distance }
  if first.is_at_most(last) {
    slice = Slice { first, last }
    keep_ends_by_the_eye(slice, track.height - patch.bottom, block.top - patch.bottom)
  }
}

proof fn keep_ends_by_the_eye(slice: Slice, rise: Int, room: Int) {
  require slice.ends_by_the_eye() and slice.first.is_at_most(slice.last)
  require rise.abs() <= longest and room.abs() <= longest
  claim if slice.keep(rise, room) is some(kept) {
    kept.ends_by_the_eye() and kept.first.is_at_most(kept.last)
  }
}

proof fn projection_magnifies(slice: Slice, offset: Int) {
  require slice.ends_by_the_eye() and offset.abs() <= 2 * longest
  claim if offset < 0 {
    max(project(offset, slice.first), project(offset, slice.last)) <= offset
  }
}
