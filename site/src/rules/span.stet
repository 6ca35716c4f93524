// Runs of whole centimeters along the street, and what's left of one when others are cut out.

// The positions from `from` up to, but not including, `to`. It's empty unless from < to.
pub data Span { from: Int, to: Int }

pub fn Span.has(self, at: Int) -> Bool { @from <= at < @to }

pub fn Span.size(self) -> Int { max(@to - @from, 0) }

pub fn is_open(at: Int, cuts: [Span]) -> Bool { not cuts.any(cut => cut.has(at)) }

pub spec fn count_open(from: Int, to: Int, cuts: [Span]) -> Int {
  range_list(from, to).count(at => is_open(at, cuts))
}

// Returns the unbroken runs of the window that no cut touches, from left to right.
pub fn open_runs(window: Span, cuts: [Span]) -> List<Span> {
  claim every run in result { window.from <= run.from < run.to <= window.to }
  claim every run in result {
    every at in run.from..run.to { is_open(at, cuts) }
  }

  claim result.sum(run => run.to - run.from) == count_open(window.from, window.to, cuts)

  // Nothing that's open is left out, and no run ends early.
  claim every at in window.from..window.to {
    if is_open(at, cuts) {
      any run in result { run.has(at) }
    }
  }

  claim every run in result { run.from == window.from or not is_open(run.from - 1, cuts) }
  claim every run in result { run.to == window.to or not is_open(run.to, cuts) }

  var runs = List<Span>(), at = window.from
  while at < window.to {
    invariant runs.sum(run => run.to - run.from) == count_open(window.from, at, cuts)

    // The sweep is always at the edge of a cut, which is why no run begins late.
    invariant at == window.from
      or at == window.to
      or not is_open(at - 1, cuts)
      or not is_open(at, cuts)

    spec start = at
    if cuts.first_where(cut => cut.has(at)) is some(cut) {
      at = min(cut.to, window.to)
    } else {
      end = next_cut(at, window.to, cuts)
      runs.push(Span { from: at, to: end })
      at = end
    }

    proof range_list_join(window.from, start, at)
  }

  runs
}

// Returns where the first cut after `at` begins, or `limit` if none begins before that.
fn next_cut(at: Int, limit: Int, cuts: [Span]) -> Int {
  claim min(at + 1, limit) <= result <= limit
  claim result == limit or not is_open(result, cuts)
  claim every cut in cuts { not (at < cut.from < cut.to) or result <= cut.from }

  var end = limit
  for cut in cuts {
    if at < cut.from < cut.to { end = min(end, cut.from) }
  }

  end
}
