// How the trip and the map show what a traveler sees at one moment: in words, and by a color.
import ../rules/trip { Glimpse }
import ../units { meters }

pub fn describe(glimpse: Glimpse) -> Text {
  match glimpse {
    :whole => "The whole panel is in view"
    :hidden(culprit) => "The {culprit.kind.name} at {meters(culprit.left)} is in the way"
    :out_of_view => "It isn't all in their field of view"
  }
}

pub table tone(glimpse: Glimpse) -> Literal {
  :whole       => "is-whole"
  :hidden(_)   => "is-hidden"
  :out_of_view => "is-out"
}
