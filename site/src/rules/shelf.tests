import ../streets { plain_street }

fn names_after(names: [Int]) -> Text {
  var shelf = Shelf {}
  for name in names { shelf.put(Street { ..plain_street(), name: "{name}" }) }

  shelf.streets.map(it => it.name).join(" ")
}

test "the last ten are kept, and one that comes again takes no second place" {
  expect names_after([1, 2, 3, 4, 5, 6, 7, 8, 9, 10, 11]) == "11 10 9 8 7 6 5 4 3 2"
  expect names_after([1, 2, 3, 4, 5, 6, 7, 8, 9, 10, 5]) == "5 10 9 8 7 6 4 3 2 1"
}
