// Finds damaged timestamps, and says which words are reported for them and which bytes they keep.
//
// A timestamp begins with four parts: its opening mark, digits, a separator and another digit. Text
// that has those and isn't a good timestamp is damaged.

import ./invisibles { is_blank, is_invisible }
import ./notation { Notation }
import ./tokens { Token }

// Returns the size of the four parts, if the text begins with them. This runs at each character,
// and the first byte nearly always settles it.
inline fn parts_at(text: [u8], notation: Notation) -> Size? {
  open = notation.timestamp.open
  if text.first() != open[0] { return none }
  open.size + try time_parts_at(try text.strip_prefix(open))
}

// Returns the size of the three parts after the opening mark. This allows for slips that a good
// timestamp can't have: white space, a semicolon and Arabic-Indic digits.
fn time_parts_at(text: [u8]) -> Size? {
  start = skip(text, 0, is_blank)
  end = skip(text, start, c => is_digit(c) or is_invisible(c))
  separator = skip(text, end, is_blank)
  if start == end or text[separator..] is not [':' | ';' | '.' | ',', ..] { return none }

  last = skip(text, separator + 1, is_blank)
  (c, size) = try text.decode_char(last)
  if is_digit(c) { last + size } else { none }
}

fn is_digit(c: Char) -> Bool { c is '0'..='9' | '\u{660}'..='\u{669}' }

// Returns where a run of such characters ends.
fn skip(text: [u8], start: Size, is_skipped: fn(Char) -> Bool) -> Size {
  var end = start
  while text.decode_char(end) is some((c, size)) and is_skipped(c) { end += size }
  end
}

// Returns the size of the four parts, if the text begins with a damaged timestamp.
fn damage_at(text: [u8], notation: Notation) -> Size? {
  size = try parts_at(text, notation)
  if notation.timestamp_at(text) is none { size } else { none }
}

// Whether a damaged timestamp begins in this part of the line. It may end beyond it.
pub fn has_damage(line: [u8], start: Size, end: Size, notation: Notation) -> Bool {
  require end <= line.size

  claim result or is_undamaged(line, start, end, notation)

  any at in start..end { damage_at(line[at..], notation) is not none }
}

// Whether no damaged timestamp begins in this part of the line.
pub spec fn is_undamaged(line: [u8], start: Int, end: Int, notation: Notation) -> Bool {
  every at in start..end {
    if 0 <= at <= line.size <= Size.max_items() {
      if damage_at(line[at..], notation) returns found { found is none }
    }
  }
}

// Whether the token gets the warning for a damaged timestamp. This is wider than `has_damage`, on
// purpose. A good timestamp's time is lost too if a longer mark takes its opening one, as "[[" does
// in "[[0:05]]", so that's also reported.
pub fn is_reported_as_damaged(token: Token, line: [u8], notation: Notation) -> Bool {
  require token.end <= line.size

  token.kind is not :timestamp(_)
    and any at in token.start..token.end { parts_at(line[at..], notation) is not none }
}

// The bytes that a line's damaged timestamps keep, as far as the line has been split. They have to
// stay letters, or a bracket or a continuation mark could take part of one, as in "[0:75]".
pub type Damage {
  // The first byte that has been kept, and the end of the last.
  start: Size? = none,
  end: Size = 0,
  awaits_close: Bool = false,
}

pub fn Damage.new() -> Damage { Damage {} }

// Keeps any damaged timestamp that begins at this byte, or the closing mark of the last one.
pub fn Damage.notice(edit self, line: [u8], at: Size, notation: Notation) {
  claim at < @end or is_undamaged(line, at, at + 1, notation)

  if damage_at(line[at..], notation) is some(size) {
    (@start, @end, @awaits_close) = (@start else at, max(@end, at + size), true)
  } else if at >= @end and @is_closed_by(line[at..], notation) {
    (@end, @awaits_close) = (at + notation.timestamp.close.size, false)
  }
}

// A closing mark that comes after a bracket or a good timestamp isn't a damaged timestamp's.
pub fn Damage.give_up_close(edit self) { @awaits_close = false }

fn Damage.is_closed_by(self, text: [u8], notation: Notation) -> Bool {
  @awaits_close and text.starts_with(notation.timestamp.close)
}

// Returns how many of the `size` bytes at the last one noticed can be taken for a mark.
pub fn Damage.room(self, line: [u8], at: Size, size: Size, notation: Notation) -> Size {
  claim result <= size and if at < @end { result == 0 }
  claim is_undamaged(line, at + 1, at + result, notation)

  if at < @end { return 0 }
  for offset in 1..size {
    text = line[at + offset..]
    if damage_at(text, notation) is not none or @is_closed_by(text, notation) { return offset }
  }

  size
}

// Whether all that was kept is at this byte or after it.
pub fn Damage.is_after(self, at: Int) -> Bool { at <= (@start else at) }

// Whether all that was kept is before this byte.
pub fn Damage.is_before(self, at: Int) -> Bool { @end <= at }
