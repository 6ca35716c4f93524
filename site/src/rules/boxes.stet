// The boxes in which a marked panel's picture and words are painted.
import ./layout { picture_share }
import ./sight { Cm, Patch, is_inside }
import ./wall { Design, are_apart }

pub table Part | noun: Str | title: Str {
  picture      | "picture" | "Picture's box"
  words        | "words"   | "Words' box"
}

// A box as the painters last left it. It goes along with its panel, and its heights are from the
// ground. The panel may have shrunk since, so `box_for` says where it is now.
pub data Mark { from_left: Cm, width: Cm, bottom: Cm, top: Cm } where width > 0 and bottom < top

// The marks are kept while they're switched off, and while they hold nothing.
pub data Marks { is_on: Bool, picture: Mark, words: Mark }

pub fn Part.other(self) -> Part {
  if self == :picture { :words } else { :picture }
}

pub fn is_marked(design: Design) -> Bool { design.marks is some(marks) and marks.is_on }

fn holds(design: Design, part: Part) -> Bool {
  match part {
    :picture => design.picture != :plain
    :words => design.lettering.has_words()
  }
}

fn Marks.get(self, part: Part) -> Mark {
  if part == :picture { @picture } else { @words }
}

// The place in the panel that's nearest to these measurements.
fn slid_into(panel: Patch, left: Int, width: Int, bottom: Int, height: Int) -> Patch {
  require width > 0 and height > 0

  (across, up) = (min(width, panel.width()), min(height, panel.height()))
  (x, y) =
    (left.clamp(panel.left, panel.right - across), bottom.clamp(panel.bottom, panel.top - up))
  Patch { left: x, right: x + across, bottom: y, top: y + up }
}

fn Mark.within(self, panel: Patch) -> Patch {
  claim is_inside(result, panel)

  // It shrinks only if it must, and slides no farther than it must.
  claim result.width() == min(@width, panel.width())
  claim result.height() == min(@top - @bottom, panel.height())
  claim if @from_left + @width <= panel.width() {
    result.left == panel.left + @from_left
  } else {
    result.right == panel.right
  }

  claim if @bottom < panel.bottom {
    result.bottom == panel.bottom
  } else if @top > panel.top {
    result.top == panel.top
  } else {
    result.bottom == @bottom
  }

  slid_into(panel, panel.left + @from_left, @width, @bottom, @top - @bottom)
}

fn mark_of(box: Patch, panel: Patch) -> Mark {
  Mark { from_left: box.left - panel.left, width: box.width(), bottom: box.bottom, top: box.top }
}

// Where on the wall a box is, for a panel at this patch. It's none unless it's shown and measured.
pub fn box_for(part: Part, design: Design, panel: Patch) -> Patch? {
  claim (result is not none) == (is_marked(design) and holds(design, part))
  claim if result is some(box) { is_inside(box, panel) }
  claim if result is some(box) {
    design.marks is some(marks) and box == marks.get(part).within(panel)
  }

  marks = try design.marks
  if not marks.is_on or not holds(design, part) { return none }
  marks.get(part).within(panel)
}

// What has to hold the words, and be seen whole for them to be read.
pub fn words_area(design: Design, panel: Patch) -> Patch {
  claim if is_marked(design) and design.lettering.word_count() > 0 {
    design.marks is some(marks) and result == marks.words.within(panel)
  } else {
    result == panel
  }

  box_for(:words, design, panel) else panel
}

// Switches marking on or off. The boxes are only laid out the first time.
pub fn switched(design: Design, is_on: Bool, panel: Patch) -> Design {
  claim is_marked(result) == is_on and result == Design { ..design, marks: result.marks }
  claim if design.marks is some(kept) { result.marks == Marks { ..kept, is_on } }

  Design { ..design, marks: Marks { ..design.marks else first_marks(design, panel), is_on } }
}

fn first_marks(design: Design, panel: Patch) -> Marks {
  whole = mark_of(panel, panel)

  // A file can have a panel that's too narrow for the picture's share to be a centimeter.
  share = picture_share(panel)
  Marks {
    is_on: false,
    picture: if holds(design, :words) { Mark { ..whole, width: max(share, 1) } } else { whole },
    words: if holds(design, :picture) {
      Mark { ..whole, from_left: share, width: panel.width() - share }
    } else {
      whole
    },
  }
}

// Edits one box, which then forgets any place that it was waiting to return to.
pub fn with_box(design: Design, part: Part, box: Patch, panel: Patch) -> Design {
  require is_marked(design) and panel.left <= box.left
  claim result == Design { ..design, marks: result.marks } and is_marked(result)
  claim if is_inside(box, panel) and holds(design, part) { box_for(part, result, panel) == box }
  claim every other: Patch {
    box_for(part.other(), result, other) == box_for(part.other(), design, other)
  }

  marks = design.marks else never
  Design {
    ..design,
    marks: match part {
      :picture => Marks { ..marks, picture: mark_of(box, panel) }
      :words => Marks { ..marks, words: mark_of(box, panel) }
    },
  }
}

// Moves a box along and up, or as far as it can go.
pub fn shifted(box: Patch, along: Int, up: Int, panel: Patch) -> Patch {
  claim is_inside(result, panel)
  claim if is_inside(box, panel) {
    result.width() == box.width() and result.height() == box.height()
  }

  slid_into(panel, box.left + along, box.width(), box.bottom + up, box.height())
}

// Two boxes that only touch don't overlap.
pub fn overlap(a: Patch, b: Patch) -> Bool {
  claim result
    == (max(a.left, b.left) < min(a.right, b.right) and max(a.bottom, b.bottom) < min(a.top, b.top))

  not are_apart(a.left, a.right, b.left, b.right)
    and not are_apart(a.bottom, a.top, b.bottom, b.top)
}

pub fn words_overlap_picture(design: Design, panel: Patch) -> Bool {
  box_for(:words, design, panel) is some(words)
    and box_for(:picture, design, panel) is some(picture)
    and overlap(words, picture)
}
