// What the page says about a panel's readers, in each place that it shows them.
import ../rules/layout { Fit }
import ../rules/street { Score }
import ../state/plan
import ../units { percent }

// `readers` is none if there are no words, and 0 if they're too big to fit. Both it and `crowd` are
// people an hour.
pub data Readership { readers: Int?, crowd: Int, is_too_big: Bool }

pub fn Readership.new(fit: Fit, score: Score) -> Readership {
  Readership {
    readers: if fit == :wordless { none } else { score.readers },
    crowd: plan.scene.crowd(),
    is_too_big: fit == :too_big,
  }
}

// The summary's figure, and the line under it.
pub fn Readership.figure(self) -> Text {
  if @readers is some(readers) { percent(readers, @crowd) } else { "–" }
}

pub fn Readership.detail(self) -> Text {
  readers = @readers else return "It has no words"
  if @is_too_big { return "The letters don't fit" }
  "{readers.with_commas()} of {@crowd.with_commas()} an hour"
}

// For where there's no room for both.
pub fn Readership.in_brief(self) -> Text {
  if @is_too_big { "Doesn't fit" } else { @figure() }
}

// What follows a suggestion's time. Words that don't fit are the same at every stretch, so that's
// left unsaid.
pub fn Readership.clause(self) -> Text {
  if @readers is none or @is_too_big { "" } else { ", read by {@figure()}" }
}

// What follows the time that's above the stage.
pub view Remark(readership: Readership) {
  if readership.readers is none { return }

  if readership.is_too_big { ". " } else { ", read by " }
  <strong>{readership.in_brief()}</strong>
}
