// Whether a panel's words can be read in passing. Times are in milliseconds.
import unicode
import ./boxes { is_marked, words_area }
import ./lane { Pass }
import ./layout { fit_of }
import ./obstacle { Obstacle }
import ./sight { Patch, Track, longest }
import ./span { Span }
import ./viewing { duration, is_unbroken, longest_look }
import ./wall { Design }

part proofs/reading

pub type LetterHeight = Int where 5 <= it <= 500
pub type Pace = Int where 30 <= it <= 600         // In words a minute.
pub type Pause = Int where 0 <= it <= 100         // In tenths of a second.
pub type Legibility = Int where 50 <= it <= 1000  // In times the height of the letters.

pub data Lettering { words: Text, height: LetterHeight }

// `notice` is how long it takes to spot the words, and `legibility` how far off they can be made
// out from straight in front.
pub data Reader { pace: Pace = 180, notice: Pause = 10, legibility: Legibility = 300 }

pub table Verdict | label: Str {
  readable        | "Can read it"
  too_small       | "Letters too small"
  too_brief       | "Too brief"
  too_big         | "Letters don't fit"
  unseen          | "Never sees it whole"
  words_unseen    | "Never sees the words whole"
  wordless        | "No words"
}

// A dash or an emoji that stands alone isn't a word.
pub fn Lettering.word_count(self) -> Int {
  unicode.words(@words)
    .list()
    .count(word => word.chars.list().any(c => unicode.is_letter(c) or c.is_digit()))
}

// Whether there's anything to read. Only then are there readers, and a box for the words.
pub fn Lettering.has_words(self) -> Bool { @word_count() > 0 }

// Whether there's anything to paint. A lone dash is painted, and takes room, though it isn't read.
pub fn Lettering.has_text(self) -> Bool { not @words.is_blank() }

// It's rounded up to a tenth of a second, which is how it's shown.
pub fn Reader.time_needed(self, lettering: Lettering) -> Int {
  spec to_read = result - @notice * 100
  claim result % 100 == 0
  claim (to_read - 100) * @pace < lettering.word_count() * 60_000 <= to_read * @pace

  (@notice + (lettering.word_count() * 600).ceil_div(@pace)) * 100
}

// The straight line from the eye of a traveler who is `at` this position to (x, z) on the wall.
spec fn squared_length(track: Track, at: Int, x: Int, z: Int) -> Int {
  (x - at) * (x - at) + track.distance * track.distance + (z - track.height) * (z - track.height)
}

// Letters look smaller from the side, above or below, by the lane's distance over the sight line's
// length. So they can be made out while that length, squared, is within the distance times their
// range head on, for each corner of the patch.
spec fn Reader.makes_out(self, track: Track, patch: Patch, lettering: Lettering, at: Int) -> Bool {
  most = lettering.height * @legibility * track.distance
  squared_length(track, at, patch.left, patch.bottom) <= most
    and squared_length(track, at, patch.left, patch.top) <= most
    and squared_length(track, at, patch.right, patch.bottom) <= most
    and squared_length(track, at, patch.right, patch.top) <= most
}

// Whether the look is unbroken, and the letters can be made out from both ends of each centimeter.
spec fn Reader.is_legible(
  self,
  look: Span,
  pass: Pass,
  patch: Patch,
  lettering: Lettering,
  obstacles: [Obstacle],
) -> Bool {
  is_unbroken(look, pass, patch, obstacles) and every at in look.from..look.to {
    @makes_out(pass.track, patch, lettering, at)
      and @makes_out(pass.track, patch, lettering, at + 1)
  }
}

// The same travelers, if they could see no farther along the wall than they can make out letters on
// this patch.
fn Reader.limit(self, pass: Pass, patch: Patch, lettering: Lettering) -> Pass {
  claim result == Pass { ..pass, ahead: result.ahead, behind: result.behind }
  claim result.ahead <= pass.ahead and result.behind <= pass.behind
  claim every at: Int {
    result.window(patch).has(at)
      == (pass.window(patch).has(at)
        and @makes_out(pass.track, patch, lettering, at)
        and @makes_out(pass.track, patch, lettering, at + 1))
  }

  (out, eye) = (pass.track.distance, pass.track.height)
  rise = max(patch.top - eye, eye - patch.bottom)
  spare = lettering.height * @legibility * out - out * out - rise * rise
  reach = max(spare, 0).isqrt()
  proof the_reach_is_exact(self, pass.track, patch, lettering, rise, reach)
  pass.within(min(reach, longest))
}

// The longest unbroken look at the whole patch from near enough to make out its letters.
pub fn Reader.time_given(
  self,
  pass: Pass,
  patch: Patch,
  lettering: Lettering,
  obstacles: [Obstacle],
) -> Int {
  claim any look: Span {
    @is_legible(look, pass, patch, lettering, obstacles) and duration(look, pass) == result
  }

  claim every look: Span {
    if @is_legible(look, pass, patch, lettering, obstacles) { duration(look, pass) <= result }
  }

  longest_look(@limit(pass, patch, lettering), patch, obstacles)
}

// Whether there are words, and some one unbroken look at the whole patch is long enough for them.
pub spec fn Reader.has_time(
  self,
  pass: Pass,
  patch: Patch,
  lettering: Lettering,
  obstacles: [Obstacle],
) -> Bool {
  lettering.word_count() > 0 and any look: Span {
    is_unbroken(look, pass, patch, obstacles) and duration(look, pass) >= @time_needed(lettering)
  }
}

// The same, from near enough to make out the letters.
pub spec fn Reader.reads(
  self,
  pass: Pass,
  patch: Patch,
  lettering: Lettering,
  obstacles: [Obstacle],
) -> Bool {
  lettering.word_count() > 0 and any look: Span {
    @is_legible(look, pass, patch, lettering, obstacles)
      and duration(look, pass) >= @time_needed(lettering)
  }
}

// This takes the letters as painted. A verdict or a score also asks whether they fit.
pub fn Reader.can_read(
  self,
  pass: Pass,
  patch: Patch,
  lettering: Lettering,
  obstacles: [Obstacle],
) -> Bool {
  claim result == @reads(pass, patch, lettering, obstacles)

  lettering.has_words()
    and @time_given(pass, patch, lettering, obstacles) >= @time_needed(lettering)
}

pub fn Reader.verdict(
  self,
  pass: Pass,
  patch: Patch,
  design: Design,
  obstacles: [Obstacle],
) -> Verdict {
  spec words = words_area(design, patch)
  spec is_seen = longest_look(pass, words, obstacles) > 0
  claim (result == :readable)
    == (fit_of(design, patch) == :fits and @can_read(pass, words, design.lettering, obstacles))

  // Each of the other verdicts gives the true reason.
  claim match result {
    :readable => true
    :unseen => not is_seen and not is_marked(design)
    :words_unseen => not is_seen and is_marked(design) and design.lettering.word_count() > 0
    :wordless => design.lettering.word_count() == 0 and (is_seen or is_marked(design))
    :too_big => fit_of(design, patch) == :too_big and is_seen
    :too_brief => fit_of(design, patch) == :fits
      and is_seen
      and not @has_time(pass, words, design.lettering, obstacles)
    :too_small =>
      fit_of(design, patch) == :fits and @has_time(pass, words, design.lettering, obstacles)
  }

  (lettering, fit, area) = (design.lettering, fit_of(design, patch), words_area(design, patch))
  if fit == :fits and @can_read(pass, area, lettering, obstacles) { return :readable }

  // An empty box isn't measured.
  if fit == :wordless and is_marked(design) { return :wordless }
  look = longest_look(pass, area, obstacles)
  if look == 0 {
    return if is_marked(design) { :words_unseen } else { :unseen }
  }

  if fit == :wordless { return :wordless }
  if fit == :too_big { return :too_big }
  if look < @time_needed(lettering) { :too_brief } else { :too_small }
}

// Whoever reads the words has a long enough look, in which no point of the patch is farther from
// their eye than the letters carry head on.
pub proof fn nobody_reads_from_beyond_the_range(
  reader: Reader,
  pass: Pass,
  patch: Patch,
  lettering: Lettering,
  obstacles: [Obstacle],
  x: Int,
  z: Int,
) {
  require patch.left <= x <= patch.right and patch.bottom <= z <= patch.top

  spec range = lettering.height * reader.legibility
  claim if reader.can_read(pass, patch, lettering, obstacles) {
    any look: Span {
      is_unbroken(look, pass, patch, obstacles)
        and duration(look, pass) >= reader.time_needed(lettering)
        and every at in look.from..=look.to {
          squared_length(pass.track, at, x, z) <= range * range
        }
    }
  }

  prove every at: Int {
    if reader.makes_out(pass.track, patch, lettering, at) {
      squared_length(pass.track, at, x, z) <= range * range
    }
  } by {
    what_is_made_out_is_in_range(reader, pass.track, patch, lettering, at, x, z)
  }
}

// Nobody who couldn't read a panel is able to because something was put in the street.
pub proof fn obstacles_never_add_readers(
  reader: Reader,
  pass: Pass,
  patch: Patch,
  lettering: Lettering,
  fewer: [Obstacle],
  more: [Obstacle],
) {
  require every obstacle in fewer { more.has(obstacle) }
  claim reader.time_given(pass, patch, lettering, more)
    <= reader.time_given(pass, patch, lettering, fewer)
  claim if reader.can_read(pass, patch, lettering, more) {
    reader.can_read(pass, patch, lettering, fewer)
  }

  viewing.obstacles_never_add_time([], reader.limit(pass, patch, lettering), patch, fewer, more)
}
