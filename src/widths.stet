// How wide a line is in a fixed-width font, which is what a typist lines brackets up by.

import ./invisibles { is_invisible }

const tab_stop = 8

// Returns the width of a line that's `start` wide so far, once this text has been added to it.
pub fn advance(start: Size, text: Str) -> Size {
  var width = start
  for c in text.chars {
    if c == '\t' { width += tab_stop - width % tab_stop } else if not has_no_width(c) { width += 1 }
  }

  width
}

fn has_no_width(c: Char) -> Bool {
  is_accent = c is '\u{300}'..='\u{36f}'
  is_vowel_mark = c is '\u{64b}'..='\u{65f}' | '\u{670}'
  is_accent or is_vowel_mark or is_invisible(c)
}
