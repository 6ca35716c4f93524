// A choice of one thing in a list, which stays with that thing as Undo or another tab changes the
// list round it.

data Chosen<T> { index: Size, among: List<T> }

pub helper bookmark<T: Equal + Copy + Owned>(items: List<T>, first: Size? = none) {
  var chosen: Chosen<T>? = first.map(index => Chosen { index, among: items })

  pub live index = if @chosen is some(made) { follow(made.index, made.among, items) } else { none }

  pub fn set(next: Size?) { @chosen = next.map(at => Chosen { index: at, among: items }) }

  // An edit can only be told from a removal one change at a time.
  task keep_up {
    restart on items

    set(@index)
  }
}

// Where the thing that was at `index` is now, or none if it has gone. If it's all that differs, it
// has been edited.
fn follow<T: Equal>(index: Size, before: [T], now: [T]) -> Size? {
  require index < before.size
  spec is_edited = now.size == before.size
    and every other in 0..now.size { other == index or now[other] == before[other] }
  claim if is_edited { result == index } else { (result is none) == not now.has(before[index]) }
  claim if result is some(at) { at < now.size and (is_edited or now[at] == before[index]) }

  if now.size == before.size
      and now[..index] == before[..index]
      and now[index + 1..] == before[index + 1..] {
    return index
  }

  now.find(before[index])
}

expect follow(1, ["a", "b"], ["a", "c"]) == 1
expect follow(1, ["a", "b"], ["c", "a", "b"]) == 2
expect follow(1, ["a", "b", "c"], ["a", "c"]) is none
