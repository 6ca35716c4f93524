// Moving the two cursors, which stay on the wall and never cross.
import ./sight { Patch }
import ./wall { Wall }

pub const narrowest = 50

// What's being moved: one cursor, or both together.
pub type Grip = left | right | both

pub spec fn is_on(patch: Patch, wall: Wall) -> Bool {
  patch.right <= wall.length and patch.top <= wall.height
}

// Brings a patch back onto a wall that has shrunk.
pub fn fitted(patch: Patch, wall: Wall) -> Patch {
  claim is_on(result, wall)
  claim if is_on(patch, wall) { result == patch }

  (right, top) = (min(patch.right, wall.length), min(patch.top, wall.height))
  Patch {
    left: max(right - patch.width(), 0),
    right,
    bottom: max(top - (patch.top - patch.bottom), 0),
    top,
  }
}

// Moves what's gripped by `distance`, or as far as it can go.
pub fn moved(patch: Patch, grip: Grip, distance: Int, wall: Wall) -> Patch {
  require patch.right <= wall.length
  claim result.right <= wall.length and result.bottom == patch.bottom and result.top == patch.top
  claim match grip {
    :left => result.right == patch.right
    :right => result.left == patch.left
    :both => result.width() == patch.width()
  }

  match grip {
    :left => Patch { ..patch, left: max(min(patch.left + distance, patch.right - narrowest), 0) }
    :right => Patch {
      ..patch,
      right: min(max(patch.right + distance, patch.left + narrowest), wall.length),
    }
    :both => {
      shift = distance.clamp(-patch.left, wall.length - patch.right)
      Patch { ..patch, left: patch.left + shift, right: patch.right + shift }
    }
  }
}

// Things are dragged in steps of 10 cm, which is as closely as anyone paces out a street.
pub fn snapped(distance: Int) -> Int { (distance + 5).floor_div(10) * 10 }

expect [snapped(14), snapped(15), snapped(-14), snapped(-16)] == [10, 20, -10, -20]
