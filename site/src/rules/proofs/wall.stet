// The argument behind the claims that a search for room misses nothing.
part of wall

// Where a free patch stops if it's pushed toward `goal`, a centimeter at a time.
pub spec fn Wall.slid_toward(self, patch: Patch, moving: Id?, goal: Int) -> Patch {
  require @is_free(patch, moving)
  decreases (patch.left - goal).abs()
  claim @is_free(result, moving) and (result.left - goal).abs() <= (patch.left - goal).abs()
  claim result.right - result.left == patch.right - patch.left
  claim result.bottom == patch.bottom and result.top == patch.top
  claim result.left == goal or @is_flush(result.left, patch.right - patch.left)

  if patch.left == goal or @is_flush(patch.left, patch.right - patch.left) { return patch }
  nudge = if patch.left < goal { 1 } else { -1 }
  @slid_toward(
    Patch { ..patch, left: patch.left + nudge, right: patch.right + nudge },
    moving,
    goal,
  )
}

proof fn some_free_door_is_flush(wall: Wall) {
  claim every door: Door {
    if wall.takes_new_door(door) {
      any flush: Door {
        wall.takes_new_door(flush) and wall.is_flush(flush.left, door_width)
      }
    }
  } by {
    stop = wall.slid_toward(door.opening(), none, 0)
    prove Door { left: stop.left, right: stop.right }.opening() == stop
  }
}
