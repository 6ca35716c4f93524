type Small = Int where -5 <= it <= 25

fn span(from: Int, to: Int) -> Span { Span { from, to } }

expect open_runs(span(0, 10), []) == [span(0, 10)]
expect open_runs(span(10, 0), []) == []
expect open_runs(span(0, 10), [span(-5, 20)]) == []

expect open_runs(span(0, 10), [span(6, 8), span(2, 4), span(3, 5)])
  == [span(0, 2), span(5, 6), span(8, 10)]

// An empty cut doesn't break a run in two.
expect open_runs(span(0, 10), [span(4, 4)]) == [span(0, 10)]

test "the runs are those found by walking one step at a time" (ends: List<(Small, Small)>) {
  var expected = List<Span>()
  for at in 0..20 {
    if ends.any(((from, to)) => from <= at and at < to) { continue }
    if expected.last()?.to == at {
      expected[expected.size - 1].to += 1
    } else {
      expected.push(span(at, at + 1))
    }
  }

  expect open_runs(span(0, 20), ends.map(((from, to)) => span(from, to))) == expected
}
