// Where a panel's picture and lines of lettering go. Lengths are in centimeters.
import unicode
import ./boxes { box_for, is_marked, words_area }
import ./limits { limits_of }
import ./reading { LetterHeight, Lettering }
import ./sight { Patch }
import ./wall { Design }

const padding = 15

// The picture is a square in the left `picture_width` of the panel, and the lines fill the rest.
// For a marked panel, this is the layout of the words' box.
pub data Layout { picture_width: Int, lines: List<Text>, fits: Bool }

// Whether a panel has words, and room for them. Only those that fit can have readers.
pub type Fit = wordless | too_big | fits

// Sign painters' capitals are about three quarters as wide as they're tall, with their spacing.
pub fn line_width(line: Str, letter_height: Int) -> Int {
  unicode.grapheme_count(line) * letter_height * 3 / 4
}

pub fn line_pitch(letter_height: Int) -> Int { letter_height * 7 / 5 }

// How much of a panel's width its picture takes, beside words.
pub fn picture_share(patch: Patch) -> Int { min(patch.height(), patch.width() * 9 / 20) }

// It lays out whatever is painted, even if that has no words. `fit_of` is what asks for words.
pub fn lay_out(design: Design, patch: Patch) -> Layout {
  area = words_area(design, patch)
  (width, height) = (area.width(), area.height())
  letter_height = design.lettering.height
  if not design.lettering.has_text() {
    return Layout { picture_width: width, lines: [], fits: true }
  }

  picture_width = if design.picture == :plain or is_marked(design) {
    0
  } else {
    picture_share(patch)
  }

  room = width - picture_width - 2 * padding
  lines = wrap(unicode.upper(design.lettering.words), letter_height, room)
  fits = lines.all(line => line_width(line, letter_height) <= room)
    and lines.size * line_pitch(letter_height) <= height
  Layout { picture_width, lines, fits }
}

pub fn fit_of(design: Design, patch: Patch) -> Fit {
  claim (result == :wordless) == (design.lettering.word_count() == 0)
  claim result == :wordless or (result == :fits) == lay_out(design, patch).fits

  if not design.lettering.has_words() { return :wordless }
  if lay_out(design, patch).fits { :fits } else { :too_big }
}

fn fits_at(design: Design, patch: Patch, height: LetterHeight) -> Bool {
  lay_out(Design { ..design, lettering: Lettering { ..design.lettering, height } }, patch).fits
}

// It's none if the words don't fit at any height that can be entered.
pub fn tallest_letters(design: Design, patch: Patch) -> LetterHeight? {
  claim if result is some(tallest) { fits_at(design, patch, tallest) }
  claim every height: LetterHeight {
    if height > (result else 0) { not fits_at(design, patch, height) }
  }

  for height in reverse limits_of<LetterHeight>.low..=limits_of<LetterHeight>.high {
    if fits_at(design, patch, height) { return height }
  }

  none
}

fn wrap(words: Str, letter_height: Int, room: Int) -> List<Text> {
  var lines = List<Text>()
  for word in unicode.words(words) {
    if lines.last() is some(line) and line_width("{line} {word}", letter_height) <= room {
      lines[lines.size - 1].add(" {word}")
    } else {
      lines.push(word)
    }
  }

  lines
}

// Sliding a panel along the wall doesn't make its words fit, or stop them fitting.
pub proof fn only_the_size_matters(design: Design, here: Patch, there: Patch) {
  require here.width() == there.width() and here.top - here.bottom == there.top - there.bottom
  claim if lay_out(design, here) returns was and lay_out(design, there) returns now {
    was.fits == now.fits
  }
}

// Words fit their box just as they would a "Lettering only" panel of its size.
pub proof fn a_box_is_lettered_as_a_panel(design: Design, patch: Patch) {
  claim if box_for(:words, design, patch) returns some(box)
      and lay_out(design, patch) returns in_box
      and lay_out(Design { ..design, picture: :plain, marks: none }, box) returns alone {
    in_box == alone
  }
}
