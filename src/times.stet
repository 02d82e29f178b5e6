// Reads the times that timestamps hold.

import ./invisibles { is_blank, is_in_invisible, is_invisible }

// Milliseconds since the recording began.
pub type Millis = Int where it >= 0

// The characters that a time is written with.
const characters = ascii_set("0123456789:.,")

const digits = ascii_set("0123456789")
const decimal_marks = ascii_set(".,")

// Returns how many bytes at the start of the text are a time's characters, or invisible ones.
pub fn size_at(text: [u8]) -> Size {
  claim result <= text.size and has_only_a_time(text[..result])

  var end = text.skip(0, characters)
  while text.decode_char(end) is some((c, size)) and is_invisible(c) {
    invariant 0 <= end <= text.size and has_only_a_time(text[..end])

    end = text.skip(end + size, characters)
  }

  end
}

pub spec fn has_only_a_time(text: [u8]) -> Bool {
  every at, byte in text {
    byte is '0'..='9' | ':' | '.' | ',' or is_in_invisible(text, at)
  }
}

// Leaves out the invisible characters of a text that `size_at` has measured.
pub fn visible(text: [u8]) -> List<u8> { text.filter(byte => characters.has(byte)) }

// Reads h:mm:ss or m:ss, with or without a fraction, or else seconds with a fraction. Digits alone
// are never a time, since "3" and "7" are also letters.
pub fn parse(text: [u8]) -> Millis? {
  point = text.find_in(decimal_marks)
  fields = text[..(point else text.size)].split(':').list()
  if fields.size > 3 or (fields.size == 1 and point is none) { return none }

  var seconds = 0
  for index, field in fields {
    value = try field.parse_digits(10)
    if index > 0 and (field.size != 2 or value >= 60) { return none }
    seconds = try (try seconds.checked_mul(60)).checked_add(value)
  }

  fraction = if point is some(at) { try parse_fraction(text[at + 1..]) } else { 0 }
  Millis.of(try (try seconds.checked_mul(1000)).checked_add(fraction))
}

// Reads the digits after a decimal mark as milliseconds, and drops any after the third.
fn parse_fraction(text: [u8]) -> Int? {
  if text.skip(0, digits) < text.size { return none }
  kept = text.first_items(3)
  (try kept.parse_digits(10)) * 10.pow(3 - kept.size)
}

// If the text begins as a time does, with digits, a separator and another digit, returns the size
// of those. This allows for slips that `parse` doesn't: white space, a semicolon and Arabic-Indic
// digits.
pub fn likeness_at(text: [u8]) -> Size? {
  start = skip(text, 0, is_blank)
  end = skip(text, start, c => is_digit(c) or is_invisible(c))
  separator = skip(text, end, is_blank)
  if start == end or text[separator..] is not [':' | ';' | '.' | ',', ..] { return none }

  last = skip(text, separator + 1, is_blank)
  (c, size) = try text.decode_char(last)
  if is_digit(c) { last + size } else { none }
}

fn is_digit(c: Char) -> Bool { c is '0'..='9' | '\u{660}'..='\u{669}' }

// Returns where a run of such characters ends.
fn skip(text: [u8], start: Size, is_skipped: fn(Char) -> Bool) -> Size {
  var end = start
  while text.decode_char(end) is some((c, size)) and is_skipped(c) { end += size }
  end
}
