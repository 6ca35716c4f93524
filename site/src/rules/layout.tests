import ./example
import ./reading { LetterHeight, Lettering }
import ./wall { Picture }

fn layout(picture: Picture, words: Str, height: LetterHeight) -> Layout {
  lay_out(
    Design { name: "", picture, lettering: Lettering { words, height } },
    Patch { left: 0, right: 600, bottom: 0, top: 200 },
  )
}

test "words wrap in the room that the picture leaves" {
  expect layout(:maize, "Sin maíz no hay país", 40)
    == Layout { picture_width: 200, lines: ["SIN MAÍZ NO", "HAY PAÍS"], fits: true }
  expect layout(:plain, "Sin maíz no hay país", 38).lines == ["SIN MAÍZ NO HAY PAÍS"]
  expect layout(:maize, " ", 40).picture_width == 600
}

test "lettering doesn't fit if a word is too long or there are too many lines" {
  expect not layout(:maize, "Tenochtitlan", 42).fits
  expect layout(:maize, "Tenochtitlan", 41).fits
  expect not layout(:maize, "Sin maíz no hay país", 60).fits
}

test "the example's lettering all fits" {
  expect example.example_street().wall.panels
    .all((_, panel) => lay_out(panel.design, panel.patch).fits)
}

// The last has its accents as marks of their own, after their letters.
test "pasted text is laid out as the same text is when it's typed" {
  expect layout(:maize, "Sin\u{a0}maíz no\u{a0}hay país", 40)
    == layout(:maize, "Sin maíz no hay país", 40)
  expect layout(:maize, "\u{a0}", 40) == layout(:maize, "", 40)
  expect layout(:maize, "Tenochtitla\u{301}n", 41).fits
}
