fn after(width: Size, text: Str) -> Size { advance(text, 0, text.size, width) }

test "a character is one wide, however many bytes it takes" {
  expect after(0, "") == 0 and after(3, "a ش⌈😀\u{a0}\r") == 10
}

test "accents, vowel marks and invisible characters have no width" {
  accents = "\u{300}\u{301}\u{36f}"
  vowel_marks = "\u{64b}\u{652}\u{65f}\u{670}"
  expect after(5, "{accents}{vowel_marks}\u{200f}\u{61c}\u{202b}\u{2069}\u{feff}") == 5
}

test "the characters on either side of those are one wide, and so are joiners" {
  letter = each("\u{2ff}", "\u{370}", "\u{64a}", "\u{660}", "\u{66f}", "\u{671}", "\u{200d}")
  expect after(0, letter) == 1
}

test "a non-joiner, a zero-width space and a soft hyphen are one wide" {
  expect after(0, each("\u{200c}", "\u{200b}", "\u{ad}")) == 1
}

test "a tab goes on to the next multiple of 8" {
  expect after(each(0..8), "\t") == 8 and after(each(8..16), "\t") == 16
  expect after(0, "e\u{301}\t\ta") == 17
}
