// The lemmas behind the claims about how far letters carry.
part of reading

proof fn squares_keep_order(a: Int, b: Int) { claim (a.abs() <= b.abs()) == (a * a <= b * b) }

// `rise` is to the edge that's farther above or below the eye, and `reach` is the rounded root of
// what that leaves for the way along the wall.
proof fn the_reach_is_exact(
  reader: Reader,
  track: Track,
  patch: Patch,
  lettering: Lettering,
  rise: Int,
  reach: Int,
) {
  spec out = track.distance
  spec spare = lettering.height * reader.legibility * out - out * out - rise * rise

  require rise == max(patch.top - track.height, track.height - patch.bottom)
  require 0 <= reach and reach * reach <= max(spare, 0) < (reach + 1) * (reach + 1)

  claim every at: Int {
    reader.makes_out(track, patch, lettering, at)
      == ((patch.left - at).abs() <= reach and (patch.right - at).abs() <= reach)
  } by {
    // Both edges are compared with the rise, and both ends with the reach on each side.
    squares_keep_order(patch.top - track.height, rise)
    squares_keep_order(patch.bottom - track.height, rise)
    squares_keep_order(patch.left - at, reach)
    squares_keep_order(patch.right - at, reach)
    squares_keep_order(reach + 1, patch.left - at)
    squares_keep_order(reach + 1, patch.right - at)
  }
}

// No point of a patch is farther off than its farthest corner.
proof fn what_is_made_out_is_in_range(
  reader: Reader,
  track: Track,
  patch: Patch,
  lettering: Lettering,
  at: Int,
  x: Int,
  z: Int,
) {
  require patch.left <= x <= patch.right and patch.bottom <= z <= patch.top

  spec range = lettering.height * reader.legibility
  claim if reader.makes_out(track, patch, lettering, at) {
    squared_length(track, at, x, z) <= range * range
  }

  squares_keep_order(x - at, patch.left - at)

  // Either end may be the farther one.
  squares_keep_order(x - at, patch.right - at)
  squares_keep_order(z - track.height, patch.bottom - track.height)

  // So may the top or the bottom.
  squares_keep_order(z - track.height, patch.top - track.height)

  // No sight line is shorter than the way straight to the wall, so that's within the range too.
  prove if reader.makes_out(track, patch, lettering, at) { track.distance <= range }
}
