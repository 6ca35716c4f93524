import ./example
import ./wall { Picture }

fn layout(picture: Picture, words: Str, height: LetterHeight) -> Layout {
  lay_out(
    Design { name: "", picture, lettering: Lettering { words, height } },
    Patch { left: 0, right: 600, bottom: 0, top: 200 },
  )
}

test "words wrap in the room that the picture leaves" {
  expect layout(:maize, "Sin maíz no hay país", 40)
    == Layout { picture_width: 200, lines: ["SIN MAÍZ NO", "HAY PAÍS"], fits: true }
  expect layout(:plain, "Sin maíz no hay país", 38).lines == ["SIN MAÍZ NO HAY PAÍS"]
  expect layout(:maize, " ", 40).picture_width == 600
}

test "lettering doesn't fit if a word is too long or there are too many lines" {
  expect not layout(:maize, "Tenochtitlan", 42).fits
  expect layout(:maize, "Tenochtitlan", 41).fits
  expect not layout(:maize, "Sin maíz no hay país", 60).fits
}

test "the example's lettering all fits" {
  expect example.example_street().wall.panels
    .all((_, panel) => lay_out(panel.design, panel.patch).fits)
}

// The last has its accents as marks of their own, after their letters.
test "pasted text is laid out as the same text is when it's typed" {
  expect layout(:maize, "Sin\u{a0}maíz no\u{a0}hay país", 40)
    == layout(:maize, "Sin maíz no hay país", 40)
  expect layout(:maize, "\u{a0}", 40) == layout(:maize, "", 40)
  expect layout(:maize, "Tenochtitla\u{301}n", 41).fits
}

// "Maíz" is three times as wide as it's tall, and each side takes 15 cm.
test "the tallest letters can be the smallest or the largest that can be entered" {
  design = Design { name: "", picture: :plain, lettering: Lettering { words: "Maíz", height: 50 } }
  expect [44, 45, 1529, 1530].map(
    right => tallest_letters(design, Patch { left: 0, right, bottom: 0, top: 2000 }) else 0
  ) == [0, 5, 499, 500]
}

type Side = Int where 1 <= it <= 1000

test "any letters fit that are no taller than the offer" (
  picture: Picture,
  word_sizes: List<u8>,
  width: Side,
  top: Side,
  height: LetterHeight,
) {
  words = word_sizes.map(size => "ñ".repeat(1 + size % 12)).join(" ")
  design = Design { name: "", picture, lettering: Lettering { words, height } }
  patch = Patch { left: 0, right: width, bottom: 0, top }
  expect lay_out(design, patch).fits == (height <= (tallest_letters(design, patch) else 0))
}
