// Editors add direction marks to lines that mix Arabic and Latin script, and a byte order mark to
// a file. The typist can't see them, so they mustn't change how a line is read.

pub fn is_invisible(c: Char) -> Bool {
  is_direction_mark = c is '\u{200e}' | '\u{200f}' | '\u{61c}'
  is_embedding_or_isolate = c is '\u{202a}'..='\u{202e}' | '\u{2066}'..='\u{2069}'
  is_direction_mark or is_embedding_or_isolate or c == '\u{feff}'
}

pub fn is_blank(c: Char) -> Bool { c.is_space() or is_invisible(c) }

pub fn visible_count(text: Str) -> Size {
  var count: Size = 0
  for c in text.chars {
    if not is_invisible(c) { count += 1 }
  }

  count
}

// Returns the first character that isn't invisible.
pub fn first_visible(text: Str) -> Char? {
  for c in text.chars {
    if not is_invisible(c) { return c }
  }

  none
}

// Whether the byte at this position is part of an invisible character.
pub spec fn is_in_invisible(text: [u8], at: Int) -> Bool {
  any start in 0..=at {
    text.decode_char(start) is some((c, size)) and at < start + size and is_invisible(c)
  }
}
