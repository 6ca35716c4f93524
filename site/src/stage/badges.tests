test "a number stays over its suggestion if it can, and the later of two makes way" {
  expect arrange([900.0, 200.0, 500.0], 80.0, 400.0, 176, []) == [
    Badge { box: Rect { x: 362.0, y: 70.0, width: 36.0, height: 20.0 }, edge: Edge.right },
    Badge { box: Rect { x: 190.0, y: 70.0, width: 20.0, height: 20.0 }, edge: none },
    Badge { box: Rect { x: 362.0, y: 48.0, width: 36.0, height: 20.0 }, edge: Edge.right },
  ]
}

type Across = Int where -100 <= it <= 400
type Down = Int where 0 <= it <= 176

test "three numbers are always whole and clear, and point toward their suggestions" (
  places: (Across, Across, Across),
  level: Down,
) {
  middles = [F64(places.0), F64(places.1), F64(places.2)]
  hint = Rect { x: 0.0, y: 0.0, width: 200.0, height: 66.0 }
  badges = arrange(middles, F64(level), 300.0, 176, [hint])
  expect badges.size == 3
  for index, badge in badges {
    box = badge.box
    expect 0.0 <= box.x <= 300.0 - box.width and 0.0 <= box.y <= 176.0 - box.height
    expect not box.overlaps(hint) and not badges[..index].any(other => other.box.overlaps(box))
    offset = middles[index] - (box.x + box.width / 2.0)
    expect match badge.edge {
      none => offset == 0.0
      some(:left) => offset < 0.0
      some(:right) => offset > 0.0
    }
  }
}
