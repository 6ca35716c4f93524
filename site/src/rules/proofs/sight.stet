// The lemmas behind the claims about blind spans.
part of sight

spec fn Slice.has(self, share: Share) -> Bool {
  @first.is_at_most(share) and share.is_at_most(@last)
}

proof fn crossing_is_in_slice(
  block: Block,
  track: Track,
  patch: Patch,
  at: Int,
  x: Int,
  z: Int,
  share: Share,
) {
  require patch.bottom <= z <= patch.top and crosses(block, track, at, x, z, share)
  claim slice_in_the_way(block, track, patch) is some(slice) and slice.has(share)

  first = Share { part: block.near, whole: track.distance }
  last = Share { part: min(block.far, track.distance), whole: track.distance }
  slice = Slice { first, last }

  // The sight line lies between the lowest and the highest, so neither test drops its share.
  mul_monotonic(patch.bottom, z, share.whole - share.part)
  mul_monotonic(z, patch.top, share.whole - share.part)
  keep_loses_nothing(slice, share, track.height - patch.bottom, block.top - patch.bottom)
  if slice.keep(track.height - patch.bottom, block.top - patch.bottom) is some(not_over) {
    // The second test is made on what the first one left.
    keep_loses_nothing(not_over, share, patch.top - track.height, patch.top - block.bottom)
  }
}

proof fn keep_loses_nothing(slice: Slice, share: Share, rise: Int, room: Int) {
  require slice.has(share) and share.part * rise <= share.whole * room
  require rise.abs() <= longest and room.abs() <= longest
  claim slice.keep(rise, room) is some(kept) and kept.has(share)
}

proof fn within_projection(slice: Slice, share: Share, moved: Int, offset: Int) {
  require slice.has(share) and share.part * moved <= share.whole * offset
  require offset.abs() <= 2 * longest
  claim moved <= max(project(offset, slice.first), project(offset, slice.last))
}

spec fn Slice.ends_by_the_eye(self) -> Bool {
  @first.part <= @first.whole and @last.part <= @last.whole
}

proof fn slice_ends_by_the_eye(block: Block, track: Track, patch: Patch) {
  claim if slice_in_the_way(block, track, patch) is some(slice) { slice.ends_by_the_eye() }

  first = Share { part: block.near, whole: track.distance }
  last = Share { part: min(block.far, track.distance), whole: track.distance }
  if first.is_at_most(last) {
    slice = Slice { first, last }
    keep_ends_by_the_eye(slice, track.height - patch.bottom, block.top - patch.bottom)
  }
}

proof fn keep_ends_by_the_eye(slice: Slice, rise: Int, room: Int) {
  require slice.ends_by_the_eye() and slice.first.is_at_most(slice.last)
  require rise.abs() <= longest and room.abs() <= longest
  claim if slice.keep(rise, room) is some(kept) {
    kept.ends_by_the_eye() and kept.first.is_at_most(kept.last)
  }
}

proof fn projection_magnifies(slice: Slice, offset: Int) {
  require slice.ends_by_the_eye() and offset.abs() <= 2 * longest
  claim if offset < 0 {
    max(project(offset, slice.first), project(offset, slice.last)) <= offset
  }
}
