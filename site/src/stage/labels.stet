// How much room the drawings leave for their labels, which are placed before they can be measured.

// No less than the pixels that a label takes, even in a wide and bold font.
pub fn text_width(text: Str) -> F64 { F64(text.char_count()) * 8.0 }
