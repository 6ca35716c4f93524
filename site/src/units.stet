// Numbers as the page shows them.

// Centimeters as meters, with no more decimals than they need.
pub fn meters(cm: Int) -> Text { "{decimal(cm, places: 2)} m" }

// A whole number of tenths or hundredths as a decimal, without any zeros at its end.
pub fn decimal(units: Int, places: Int) -> Text {
  one = 10.pow(places)
  sign = if units < 0 { "-" } else { "" }
  (whole, rest) = (units.abs() / one, units.abs() % one)
  if rest == 0 { return "{sign}{whole}" }
  if rest % 10 == 0 { return decimal(units / 10, places - 1) }
  "{sign}{whole}.{rest.zero_pad(places)}"
}

expect [meters(0), meters(1200), meters(1250), meters(1205), meters(-50)]
  == ["0 m", "12 m", "12.5 m", "12.05 m", "-0.5 m"]

// Times are rounded down, so that a look is never shown as longer than it is.
pub fn seconds(ms: Int) -> Text { "{ms / 1000}.{ms % 1000 / 100} s" }

expect [seconds(0), seconds(1999), seconds(12_000)] == ["0.0 s", "1.9 s", "12.0 s"]

// Reads what `decimal` writes, with a comma or a point. It's none if there are too many decimals.
pub fn read_decimal(text: Str, places: Int) -> Int? {
  (whole, after_mark) = text.trim().replace(",", ".").cut('.')
  decimals = after_mark else ""
  if decimals.size > places or not "{whole}{decimals}".bytes.any(c => c.is_digit()) { return none }
  if not decimals.bytes.all(c => c.is_digit()) { return none }
  "{whole}{decimals.pad_end(places, fill: '0')}".to_int()
}

test "a number is read with either decimal mark, and nothing is guessed" {
  expect ["12", " 12.5 ", "12,05", ".5", "-0.5"].filter_map(text => read_decimal(text, 2))
    == [1200, 1250, 1205, 50, -50]
  expect ["", ".", "-", "1.234", "1,000", ".-5", "1e3", "12 m"].all(
    text => read_decimal(text, 2) is none
  )
}

test "what's written reads back" (units: i32, places: u8) {
  expect read_decimal(decimal(units, places % 3), places % 3) == Int(units)
}

// It's rounded down, so that 100% means everyone.
pub fn percent(part: Int, whole: Int) -> Text { "{part * 100 / max(whole, 1)}%" }

expect [percent(0, 0), percent(2, 3), percent(999, 1000), percent(7, 7)]
  == ["0%", "66%", "99%", "100%"]
