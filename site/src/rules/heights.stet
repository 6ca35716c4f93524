// A better height for a box, within its panel.
import ./boxes { Part, box_for, overlap, with_box, words_overlap_picture }
import ./layout { fit_of }
import ./sight { Patch, is_inside }
import ./street { Scene }
import ./suggestions { least_gain }
import ./viewing { average_time }
import ./wall { Design }

const step = 10

// `figure` is the words' readers in an hour, or the picture's time.
pub data Offer { box: Patch, figure: Int }

// The same box at another height in the panel, where it's clear of the `other`.
spec fn is_allowed(moved: Patch, box: Patch, panel: Patch, other: Patch?) -> Bool {
  moved.left == box.left
    and moved.right == box.right
    and moved.top - moved.bottom == box.top - box.bottom
    and is_inside(moved, panel)
    and not (other is some(found) and overlap(moved, found))
}

spec fn is_tried(moved: Patch, box: Patch, panel: Patch) -> Bool {
  (moved.bottom - box.bottom) % 10 == 0 or moved.bottom == panel.bottom or moved.top == panel.top
}

spec fn is_a_gain(part: Part, figure: Int, present: Int) -> Bool {
  if part == :words { figure > present } else { figure - present >= 200 }
}

// Whether `a` may be offered over `b`: by readers or tenths of a second, nearness and then height.
spec fn may_precede(part: Part, a: Offer, b: Offer, origin: Int) -> Bool {
  if part == :words and a.figure != b.figure { return a.figure > b.figure }
  if part == :picture and a.figure / 100 != b.figure / 100 { return a.figure > b.figure }
  (a_shift, b_shift) = ((a.box.bottom - origin).abs(), (b.box.bottom - origin).abs())
  if a_shift != b_shift { a_shift < b_shift } else { a.box.bottom >= b.box.bottom }
}

// For words, this takes it that they fit.
fn figure_at(box: Patch, part: Part, design: Design, scene: Scene) -> Int {
  match part {
    :picture => average_time(scene.passes, box, scene.obstacles)
    :words => scene.readers(box, design.lettering)
  }
}

pub fn better_height(part: Part, design: Design, panel: Patch, scene: Scene) -> Offer? {
  spec other_box = box_for(part.other(), design, panel)
  spec can_gain = part == :picture or fit_of(design, panel) == :fits
  claim if result is some(offer) {
    can_gain
      and box_for(part, design, panel) is some(box)
      and is_allowed(offer.box, box, panel, other_box)
      and is_tried(offer.box, box, panel)
      and offer.figure == figure_at(offer.box, part, design, scene)
      and is_a_gain(part, offer.figure, figure_at(box, part, design, scene))
  }

  // No height that's tried and is a gain is passed over.
  claim every moved: Patch {
    if can_gain
        and box_for(part, design, panel) is some(box)
        and is_allowed(moved, box, panel, other_box)
        and is_tried(moved, box, panel)
        and figure_at(moved, part, design, scene) returns figure
        and is_a_gain(part, figure, figure_at(box, part, design, scene)) {
      result is some(offer) and may_precede(part, offer, Offer { box: moved, figure }, box.bottom)
    }
  }

  box = try box_for(part, design, panel)
  if part == :words and fit_of(design, panel) != :fits { return none }
  other = box_for(part.other(), design, panel)
  enough = figure_at(box, part, design, scene) + if part == :words { 1 } else { least_gain }
  var found = List<Offer>()
  bottoms = bottoms_to_try(box, panel)
  for done, bottom in bottoms {
    invariant every offer in found {
      is_allowed(offer.box, box, panel, other)
        and is_tried(offer.box, box, panel)
        and offer.figure == figure_at(offer.box, part, design, scene)
        and offer.figure >= enough
    }

    invariant every moved: Patch {
      if is_allowed(moved, box, panel, other)
          and bottoms[..done].has(moved.bottom)
          and figure_at(moved, part, design, scene) returns figure
          and figure >= enough {
        found.has(Offer { box: moved, figure })
      }
    }

    moved = lift(box, bottom, panel, other) else continue
    figure = figure_at(moved, part, design, scene)
    if figure >= enough { found.push(Offer { box: moved, figure }) }
  }

  best_of(found, part, box.bottom)
}

fn bottoms_to_try(box: Patch, panel: Patch) -> List<Int> {
  claim every moved: Patch {
    if is_allowed(moved, box, panel, none) {
      result.has(moved.bottom) == is_tried(moved, box, panel)
    }
  }

  lowest = panel.bottom + (box.bottom - panel.bottom).floor_mod(step)
  grid = List.filled_by(panel.height().ceil_div(step), i => lowest + i * step)
  prove every moved: Patch {
    if is_allowed(moved, box, panel, none) and (moved.bottom - box.bottom) % 10 == 0 {
      grid[(moved.bottom - lowest) / 10] == moved.bottom
    }
  }

  grid + [Int(panel.bottom), panel.top - box.height()]
}

fn lift(box: Patch, bottom: Int, panel: Patch, other: Patch?) -> Patch? {
  proved require is_inside(box, panel)
  claim every moved: Patch {
    (result == moved) == (moved.bottom == bottom and is_allowed(moved, box, panel, other))
  }

  if not (panel.bottom <= bottom <= panel.top - box.height()) { return none }
  moved = Patch { ..box, bottom, top: bottom + box.height() }
  if other is some(found) and overlap(moved, found) { return none }
  moved
}

fn best_of(found: [Offer], part: Part, origin: Int) -> Offer? {
  claim if result is some(best) {
    found.has(best) and every other in found { may_precede(part, best, other, origin) }
  } else {
    found.is_empty()
  }

  unit = if part == :words { 1 } else { 100 }
  found.min_by(it => (-(it.figure / unit), (it.box.bottom - origin).abs(), -Int(it.box.bottom)))
}

// Once an offer is pressed, the box is where it said, the summary has just the figure that it
// promised, and there's no warning of an overlap.
pub proof fn an_offer_keeps_its_promise(part: Part, design: Design, panel: Patch, scene: Scene) {
  claim if better_height(part, design, panel, scene) returns some(offer)
      and with_box(design, part, offer.box, panel) returns pressed
      and scene.score(panel, design) returns was
      and scene.score(panel, pressed) returns now {
    box_for(part, pressed, panel) == offer.box
      and not words_overlap_picture(pressed, panel)
      and match part {
        :words => now.readers == offer.figure and now.readers > was.readers
        :picture =>
          now.picture == offer.figure and was.picture is some(time) and offer.figure >= time + 200
      }
  }
}
