// The wall, with its doors and painted panels. Each panel has a stretch of the wall to itself.
import json { Json }
import ./boxes { Marks }
import ./reading { Lettering }
import ./sight { Cm, Patch }

part proofs/wall

pub const longest_wall = 100_000
pub const tallest_wall = 2000
pub const door_height = 230
const door_width = 120

// The bands along the wall's foot and its top, which are only drawn.
pub const plinth_height = 45
pub const coping_height = 14

pub type WallLength = Int where 1000 <= it <= longest_wall
pub type WallHeight = Int where 250 <= it <= tallest_wall
pub type Id = Int where 0 <= it <= 1_000_000

pub table Picture | label: Str {
  face            | "Face"
  sun             | "Sun"
  maize           | "Maize"
  skull           | "Calavera"
  jaguar          | "Jaguar"
  plain           | "Lettering only"
}

pub data Design { name: Text, picture: Picture, lettering: Lettering, marks: Marks? = none }
pub data Panel { patch: Patch, design: Design }
pub data Door { left: Cm, right: Cm } where left < right

// Why something can't go where it was put.
pub type Conflict = off_the_wall | on_door(Door) | on_panel(Panel)

// Which of two panels can't start where the other does, and why.
pub data Blocked { panel: Panel, conflict: Conflict }

pub fn Design.title(self) -> Text {
  if @name.is_blank() { "Untitled" } else { @name.trim() }
}

// Two stretches that only touch are apart.
pub fn are_apart(left: Int, right: Int, other_left: Int, other_right: Int) -> Bool {
  right <= other_left or other_right <= left
}

pub type Wall {
  pub readonly length: WallLength,
  pub readonly height: WallHeight,
  pub readonly doors: Map<Id, Door> = Map(),
  pub readonly panels: Map<Id, Panel> = Map(),
}
  claim every _, door in @doors { door.right <= @length }
  claim every _, panel in @panels { panel.patch.right <= @length and panel.patch.top <= @height }
  // allow(slow-guard): A wall has dozens of doors and panels, and not thousands.
  claim every _, panel in @panels {
    every _, door in @doors {
      are_apart(panel.patch.left, panel.patch.right, door.left, door.right)
    }
  }
  // allow(slow-guard): As above.
  claim every i, a in @panels {
    every j, b in @panels {
      i == j or are_apart(a.patch.left, a.patch.right, b.patch.left, b.patch.right)
    }
  }

pub Wall is Json

pub fn Wall.new(length: WallLength, height: WallHeight) -> Wall { Wall { length, height } }

fn Door.opening(self) -> Patch {
  Patch { left: @left, right: @right, bottom: 0, top: door_height }
}

spec fn Door.overlaps(self, patch: Patch) -> Bool {
  max(@left, patch.left) < min(@right, patch.right)
}

// Whether the patch is on the wall, and shares no centimeter with a door or with any panel but the
// one that's `moving` there.
pub spec fn Wall.is_free(self, patch: Patch, moving: Id?) -> Bool {
  patch.right <= @length
    and patch.top <= @height
    and (every _, door in @doors { max(patch.left, door.left) >= min(patch.right, door.right) })
    and (every id, other in @panels {
      moving == id or max(patch.left, other.patch.left) >= min(patch.right, other.patch.right)
    })
}

pub fn Wall.conflict(self, patch: Patch, moving: Id?) -> Conflict? {
  claim (result is none) == @is_free(patch, moving)

  // What it blames really is in the way.
  claim match result {
    none => true
    some(:off_the_wall) => patch.right > @length or patch.top > @height
    some(:on_door(door)) => @doors.values().has(door) and door.overlaps(patch)
    some(:on_panel(panel)) => any id, other in @panels {
      other == panel
        and moving != id
        and max(patch.left, other.patch.left) < min(patch.right, other.patch.right)
    }
  }

  if patch.right > @length or patch.top > @height { return Conflict.off_the_wall }
  for _, door in @doors {
    if not are_apart(patch.left, patch.right, door.left, door.right) {
      return Conflict.on_door(door)
    }
  }

  for id, other in @panels {
    if moving != id
        and not are_apart(patch.left, patch.right, other.patch.left, other.patch.right) {
      return Conflict.on_panel(other)
    }
  }

  none
}

// Adds the panel, or replaces the one that has this id.
pub fn Wall.put_panel(edit self, id: Id, panel: Panel) {
  claim succeeds == (old self).is_free(panel.patch, id)
  claim if fails { identical(self, old self) } else { @panels.get(id) == panel }
  claim every other: Id {
    other == id or @panels.get(other) == (old @panels).get(other)
  }

  claim @length == old @length and @height == old @height and identical(@doors, old @doors)

  if @conflict(panel.patch, id) is some(conflict) { fail conflict }
  @panels[id] = panel
}

fn Panel.starting_at(self, left: Cm) -> Panel {
  Panel { ..self, patch: Patch { ..@patch, left, right: left + @patch.width() } }
}

// Where a panel would start if these two were swapped.
spec fn Wall.swapped_start(self, id: Id, first: Id, second: Id) -> Int {
  require @panels.has(id) and @panels.has(first) and @panels.has(second)

  @panels[if id == first { second } else if id == second { first } else { id }].patch.left
}

// Whether this one would then be on the wall, and share no centimeter with a door or another panel.
spec fn Wall.fits_after_swap(self, id: Id, first: Id, second: Id) -> Bool {
  require @panels.has(id) and @panels.has(first) and @panels.has(second)

  left = @swapped_start(id, first, second)
  right = left + @panels[id].patch.right - @panels[id].patch.left
  right <= @length
    and (every _, door in @doors { max(left, door.left) >= min(right, door.right) })
    and (every other_id, other in @panels {
      start = @swapped_start(other_id, first, second)
      other_id == id or max(left, start) >= min(right, start + other.patch.right - other.patch.left)
    })
}

spec fn Wall.has_room_to_swap(self, first: Id, second: Id) -> Bool {
  require @panels.has(first) and @panels.has(second)

  @fits_after_swap(first, first, second) and @fits_after_swap(second, first, second)
}

// Whether the two have traded starts and nothing else has changed, not even the panels' order.
spec fn Wall.is_swap_of(self, before: Wall, first: Id, second: Id) -> Bool {
  require before.panels.has(first) and before.panels.has(second)

  @length == before.length
    and @height == before.height
    and identical(@doors, before.doors)
    and @panels.keys() == before.panels.keys()
    and (every id, was in before.panels {
      @panels.get(id) is some(now)
        and now.patch.left == before.swapped_start(id, first, second)
        and now.patch.right - now.patch.left == was.patch.right - was.patch.left
        and now.patch.bottom == was.patch.bottom
        and now.patch.top == was.patch.top
        and identical(now.design, was.design)
    })
}

// Has each of two panels start where the other did.
pub fn Wall.swap_panels(edit self, first: Id, second: Id) {
  require first != second and @panels.has(first) and @panels.has(second)
  claim succeeds == (old self).has_room_to_swap(first, second)
  claim if fails { identical(self, old self) } else { @is_swap_of(old self, first, second) }

  one = @panels[first].starting_at(@panels[second].patch.left)
  other = @panels[second].starting_at(@panels[first].patch.left)

  // It's tried on a copy, since taking panels off the wall changes the order that they're saved in.
  var trial = copy self
  trial.remove_panel(first)
  trial.remove_panel(second)
  trial.put_panel(first, one) catch conflict { fail Blocked { panel: one, conflict } }
  prove every id: Id {
    trial.panels.get(id)
      == if id == first { some(one) } else if id == second { none } else { @panels.get(id) }
  }

  prove if @fits_after_swap(second, first, second) { trial.is_free(other.patch, second) }
  trial.put_panel(second, other) catch conflict { fail Blocked { panel: other, conflict } }
  @panels[first] = one
  @panels[second] = other
}

// A swap can always be made again, with either panel chosen, and that puts the wall back.
pub proof fn swapping_again_restores(wall: Wall, once: Wall, twice: Wall, first: Id, second: Id) {
  require wall.panels.has(first)
    and wall.panels.has(second)
    and once.is_swap_of(wall, first, second)
  claim once.has_room_to_swap(first, second) and once.has_room_to_swap(second, first)
  claim if twice.is_swap_of(once, first, second) or twice.is_swap_of(once, second, first) {
    twice == wall and twice.panels.keys() == wall.panels.keys()
  }
}

// Adds the door, or replaces the one that has this id.
pub fn Wall.put_door(edit self, id: Id, door: Door) {
  spec has_room = door.right <= old @length
    and every _, panel in old @panels { not door.overlaps(panel.patch) }
  claim succeeds == has_room
  claim if fails { identical(self, old self) } else { @doors.get(id) == door }
  claim every other: Id { other == id or @doors.get(other) == (old @doors).get(other) }
  claim @length == old @length and @height == old @height and identical(@panels, old @panels)

  if door.right > @length { fail Conflict.off_the_wall }
  for _, panel in @panels {
    if not are_apart(panel.patch.left, panel.patch.right, door.left, door.right) {
      fail Conflict.on_panel(panel)
    }
  }

  @doors[id] = door
}

// Whether something this wide that starts at `left` would touch an end, a door or a panel.
pub spec fn Wall.is_flush(self, left: Int, width: Int) -> Bool {
  left == 0
    or left + width == @length
    or (any _, door in @doors { left == door.right or left + width == door.left })
    or (any _, panel in @panels {
      left == panel.patch.right or left + width == panel.patch.left
    })
}

// A gap that something only just fits is sure to be found from one of these starts.
pub fn Wall.flush_starts(self, width: Int) -> List<Int> {
  claim every left: Int { result.has(left) == @is_flush(left, width) }

  var starts: List<Int> = [0, @length - width]
  for _, door in @doors { starts.extend([Int(door.right), door.left - width]) }
  for _, panel in @panels {
    starts.extend([Int(panel.patch.right), panel.patch.left - width])
  }

  starts
}

spec fn Wall.takes_new_door(self, door: Door) -> Bool {
  door.right - door.left == door_width and @is_free(door.opening(), none)
}

// A door that has nothing in the way, at the whole meter that's nearest to this position. If no
// whole meter has room, it goes flush with something.
pub fn Wall.room_for_door(self, position: Int) -> Door? {
  claim if result is some(door) { @takes_new_door(door) }
  claim (result is none) == not any door: Door { @takes_new_door(door) }

  proof some_free_door_is_flush(self)
  meters = List.filled_by(@length / 100, meter => meter * 100)
  @nearest_door(meters, position) else @nearest_door(@flush_starts(door_width), position)
}

fn Wall.nearest_door(self, starts: [Int], position: Int) -> Door? {
  starts
    .filter(left => 0 <= left <= @length)
    .map(left => Door { left, right: left + door_width })
    .filter(door => @conflict(door.opening(), none) is none)
    .min_by(door => (door.left - position).abs())
}

pub fn Wall.remove_panel(edit self, id: Id) {
  claim not @panels.has(id)
  claim every other: Id {
    other == id or @panels.get(other) == (old @panels).get(other)
  }

  claim @length == old @length and @height == old @height and identical(@doors, old @doors)

  _ = @panels.swap_remove(id)
}

pub fn Wall.remove_door(edit self, id: Id) {
  claim not @doors.has(id)
  claim every other: Id { other == id or @doors.get(other) == (old @doors).get(other) }
  claim @length == old @length and @height == old @height and identical(@panels, old @panels)

  _ = @doors.swap_remove(id)
}

// Fails with whatever the new size would cut off.
pub fn Wall.resize(edit self, length: WallLength, height: WallHeight) {
  spec cuts_nothing = (every _, door in old @doors { door.right <= length })
    and (every _, panel in old @panels {
      panel.patch.right <= length and panel.patch.top <= height
    })

  claim succeeds == cuts_nothing
  claim if fails { identical(self, old self) } else { @length == length and @height == height }
  claim identical(@doors, old @doors) and identical(@panels, old @panels)

  for _, door in @doors {
    if door.right > length { fail Conflict.on_door(door) }
  }

  for _, panel in @panels {
    if panel.patch.right > length or panel.patch.top > height { fail Conflict.on_panel(panel) }
  }

  (@length, @height) = (length, height)
}

pub fn unused_id<T>(things: Map<Id, T>) -> Id {
  claim not things.has(result)

  var id: Id = 0
  while things.has(id) { id += 1 }

  id
}
