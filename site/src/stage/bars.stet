// The shape of the bars in the chart and in the overview's band, in units of one strip of wall.
import ../rules/profile { strip_width }
import ../units { decimal }

pub fn in_strips(length: Int) -> Text { decimal(length * 100 / strip_width, places: 2) }

// The outline of bars that are each one unit wide, but for the last, which ends with the wall.
pub fn steps(heights: [Int], wall_length: Int) -> Text {
  var path = "M0 0", level = 0
  for index, height in heights {
    if height != level { path.add("H{index}V{height}") }
    level = height
  }

  "{path}H{in_strips(wall_length)}V0Z"
}

expect steps([5, 5, 0, 2], 200) == "M0 0H0V5H2V0H3V2H4V0Z"
expect steps([5, 2], 70) == "M0 0H0V5H1V2H1.4V0Z"
