// Where the suggestions' numbers go on the wall's view, so that each can be read. It's all in
// pixels.
import page { Rect }

const size = 20.0
const arrowed_width = 36.0
const gap = 2.0

pub type Edge = left | right

// `edge` is the side of the view that its suggestion is at or beyond, if the number can't be over
// it.
pub data Badge { box: Rect, edge: Edge? }

// Each badge is centered on one of the `middles`, or else is at the edge. It goes up or down from
// `level` as little as will clear the earlier ones and the `covers`.
pub fn arrange(middles: [F64], level: F64, width: F64, height: Int, covers: [Rect]) -> List<Badge> {
  var badges = List<Badge>()
  for middle in middles {
    edge = edge_past(middle, width)
    (x, across) = match edge {
      none => (middle - size / 2.0, size)
      some(:left) => (gap, arrowed_width)
      some(:right) => (width - gap - arrowed_width, arrowed_width)
    }

    choices = List
      .filled_by(height, y => Rect { x, y: F64(y), width: across, height: size })
      .filter(box => gap <= box.y <= F64(height) - size - gap)
    box = choices.min_by(
      it => (
        badges.any(other => are_close(it, other.box)),
        covers.any(cover => are_close(it, cover)),
        (it.y + size / 2.0 - level).abs(),
      )
    ) else panic("the view is too low for a number")
    badges.push(Badge { box, edge })
  }

  badges
}

fn edge_past(middle: F64, width: F64) -> Edge? {
  if middle < size / 2.0 + gap { return Edge.left }
  if middle > width - size / 2.0 - gap { return Edge.right }
  none
}

fn are_close(a: Rect, b: Rect) -> Bool {
  Rect {
    x: a.x - gap,
    y: a.y - gap,
    width: a.width + 2.0 * gap,
    height: a.height + 2.0 * gap,
  }.overlaps(b)
}
