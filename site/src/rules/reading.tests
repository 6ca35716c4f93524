import ../streets { plain_design }
import ./sight { Track }

const panel = Patch { left: 10_000, right: 10_400, bottom: 100, top: 300 }
const reader = Reader {}

// They're 10 m out and go 10 m a second, so they have the whole panel in view for 3.6 seconds.
const riders = Pass {
  lane: 0,
  heading: :right,
  track: Track { distance: 1000, height: 230 },
  speed: 360,
  people: 1,
  ahead: 4000,
  behind: 0,
}

fn lettering(words: Str, height: LetterHeight = 100) -> Lettering { Lettering { words, height } }

// Letters of 60 cm carry for the riders' whole look, and eight one-letter words fit the panel.
fn design(words: Str, height: LetterHeight = 60) -> Design { plain_design(words, height) }

expect lettering("  ¡Tierra  y libertad! — 1910 ").word_count() == 4
expect lettering("É ñ").word_count() == 2
expect lettering(" … ").word_count() == 0
expect lettering("—").has_text() and not lettering("—").has_words()
expect reader.time_needed(lettering("Tierra y libertad")) == 2000
expect reader.time_needed(lettering("Tierra")) == 1400

test "seven words fit in the time, and eight don't" {
  expect reader.verdict(riders, panel, design("a b c d e f g"), []) == :readable
  expect reader.verdict(riders, panel, design("a b c d e f g h"), []) == :too_brief
}

test "just enough time is enough" {
  expect Reader { notice: 26 }.verdict(riders, panel, design("a b c"), []) == :readable
  expect Reader { notice: 27 }.verdict(riders, panel, design("a b c"), []) == :too_brief
}

// Letters of 10 cm carry 30 m head on. The panel's bottom is 1.3 m below the riders' eyes, so they
// carry √(30 × 10 − 10² − 1.3²) = 14.08 m along the wall.
test "small letters can only be read from close by" {
  expect reader.time_given(riders, panel, lettering("a b c", height: 10), []) == 1008
  expect reader.verdict(riders, panel, design("a b c", height: 10), []) == :too_small
}

test "two short glimpses don't add up to a reading" {
  pole = Obstacle(:pole, 9000)
  expect viewing.whole_time(riders, panel, [pole]) > 3000
  expect reader.verdict(riders, panel, design("a b c"), [pole]) == :too_brief
}

test "a panel that's hidden all the way is never seen, and one with no words is never read" {
  hoarding = Obstacle { ..Obstacle(:truck, 7000), length: 5000 }
  expect reader.verdict(riders, panel, design("a"), [hoarding]) == :unseen
  expect reader.verdict(riders, panel, design(""), []) == :wordless
}

// A sight line of length L sees a letter as if from L² / distance straight ahead.
test "letters carry to the last centimeter where they look no smaller than at their range" (
  distance: lane.Setback,
  eye: lane.EyeHeight,
  top: wall.WallHeight,
  height: LetterHeight,
  legibility: Legibility,
) {
  out = distance + 25
  far_sighted = Pass {
    ..riders,
    track: Track { distance: out, height: eye },
    ahead: 200_000,
    behind: 200_000,
  }

  patch = Patch { ..panel, top }
  near_enough = Reader { legibility }.limit(far_sighted, patch, lettering("a", height: height))
  (reach, most) = (Int(near_enough.ahead), height * legibility * out)
  across = out.pow(2) + max((top - eye).pow(2), (patch.bottom - eye).pow(2))
  expect near_enough.behind == reach
  expect reach == 0 or reach.pow(2) + across <= most
  expect (reach + 1).pow(2) + across > most
}

test "the verdict tells letters that are too small from a look that's too brief, at the very limit" {
  expect Reader { notice: 26 }.verdict(riders, panel, design("a b c", height: 10), []) == :too_small
  expect Reader { notice: 27 }.verdict(riders, panel, design("a b c", height: 10), []) == :too_brief
}

// Text that's pasted from a web page or a word processor often has these.
test "any kind of space comes between two words" {
  space = each("\u{a0}", "\u{2009}", "\u{202f}", "\u{3000}")
  eight = design(["a", "b", "c", "d", "e", "f", "g", "h"].join(space))
  expect eight.lettering.word_count() == 8
    and reader.verdict(riders, panel, eight, []) == :too_brief
}
