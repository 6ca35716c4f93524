// The limits on a number, which are written once, in its type's `where`.

// Both ends are allowed.
pub data Limits { low: Int, high: Int }

// The limits of a type that says `where low <= it <= high`, as in `limits_of<Speed>`. They're read
// as the page is built, which stops for a type that lacks either, or has another rule.
pub const limits_of<T: wrapper of Int>: Limits =
  read_limits<T>() else panic("the type's `where` has to be `low <= it <= high`")

fn read_limits<T: wrapper of Int>() -> Limits? {
  if T.facts.rules.size != 1 { return none }
  range = try T.facts.rules[0].range
  (low, high) = (try range.low, try range.high)
  if low.is_open or high.is_open { return none }
  Limits { low: try low.whole, high: try high.whole }
}

pub fn Limits.has(self, number: Int) -> Bool { @low <= number <= @high }

pub fn Limits.nearest(self, number: Int) -> Int { number.clamp(@low, @high) }

pub fn Limits.above(self, number: Int) -> Limits { Limits { ..self, low: max(@low, number + 1) } }

pub fn Limits.below(self, number: Int) -> Limits { Limits { ..self, high: min(@high, number - 1) } }
