// Numbers as the page shows them.

// Centimeters as meters, with no more decimals than they need.
pub fn meters(cm: Int) -> Text { "{decimal(cm, places: 2)} m" }

// A whole number of tenths or hundredths as a decimal, without any zeros at its end.
pub fn decimal(units: Int, places: Int) -> Text {
  one = 10.pow(places)
  sign = if units < 0 { "-" } else { "" }
  (whole, rest) = (units.abs() / one, units.abs() % one)
  if rest == 0 { return "{sign}{whole}" }
  if rest % 10 == 0 { return decimal(units / 10, places - 1) }
  "{sign}{whole}.{rest.zero_pad(places)}"
}

expect [meters(0), meters(1200), meters(1250), meters(1205), meters(-50)]
  == ["0 m", "12 m", "12.5 m", "12.05 m", "-0.5 m"]

// Times are rounded down, so that a look is never shown as longer than it is.
pub fn seconds(ms: Int) -> Text { "{ms / 1000}.{ms % 1000 / 100} s" }

expect [seconds(0), seconds(1999), seconds(12_000)] == ["0.0 s", "1.9 s", "12.0 s"]
