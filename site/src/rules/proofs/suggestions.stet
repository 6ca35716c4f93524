// The lemmas behind the claims about suggestions.
part of suggestions

// Slide any allowed stretch toward the cursors, and it either gets there or meets something.
proof fn some_allowed_stretch_is_tried(search: Search, wall: Wall) {
  claim every patch: Patch {
    if is_allowed(patch, search, wall) {
      any tried: Patch { is_tried(tried, search, wall) }
    }
  } by {
    prove is_tried(wall.slid_toward(patch, search.moving, search.patch.left), search, wall)
  }
}
