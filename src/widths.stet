// How wide a line is in a fixed-width font, which is what a typist lines brackets up by.

import ./invisibles { is_invisible }

const tab_stop = 8

// Returns the width of the line up to the byte `end`, given its width up to `start`.
pub fn advance(line: [u8], start: Size, end: Size, width_at_start: Size) -> Size {
  claim if start <= end and width_at_start == width_before(line, start) {
    result == width_before(line, end)
  }

  var width = width_at_start
  for at in start..end {
    // A character is counted at its first byte.
    (c, _) = line.decode_char(at) else continue
    if c == '\t' { width += tab_stop - width % tab_stop } else if not has_no_width(c) { width += 1 }
  }

  width
}

fn has_no_width(c: Char) -> Bool {
  is_accent = c is '\u{300}'..='\u{36f}'
  is_vowel_mark = c is '\u{64b}'..='\u{65f}' | '\u{670}'
  is_accent or is_vowel_mark or is_invisible(c)
}

// The width of the characters that begin before the byte `end`.
pub spec fn width_before(line: [u8], end: Int) -> Int {
  claim result >= 0
  decreases end

  if end <= 0 or line.size > Size.max_items() { return 0 }
  width = width_before(line, end - 1)
  (c, _) = line.decode_char(end - 1) else return width
  match c {
    '\t' => (width / 8 + 1) * 8
    '\u{300}'..='\u{36f}' | '\u{64b}'..='\u{65f}' | '\u{670}' => width
    else => if is_invisible(c) { width } else { width + 1 }
  }
}
