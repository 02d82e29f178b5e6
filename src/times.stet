// Reads the times that timestamps hold.

import ./invisibles { is_in_invisible, is_invisible }

// Milliseconds since the recording began.
pub type Millis = Int where it >= 0

// The characters that a time is written with.
const characters = ascii_set("0123456789:.,")

const digits = ascii_set("0123456789")
const decimal_marks = ascii_set(".,")

// Returns how many bytes at the start of the text are a time's characters, or invisible ones.
pub fn size_at(text: [u8]) -> Size {
  claim result <= text.size and has_only_a_time(text[..result])

  var end = text.skip(0, characters)
  while text.decode_char(end) is some((c, size)) and is_invisible(c) {
    invariant 0 <= end <= text.size and has_only_a_time(text[..end])

    end = text.skip(end + size, characters)
  }

  end
}

pub spec fn has_only_a_time(text: [u8]) -> Bool {
  every at, byte in text {
    byte is '0'..='9' | ':' | '.' | ',' or is_in_invisible(text, at)
  }
}

// Leaves out the invisible characters of a text that `size_at` has measured.
pub fn visible(text: [u8]) -> List<u8> { text.filter(byte => characters.has(byte)) }

// Reads h:mm:ss or m:ss, with or without a fraction, or else seconds with a fraction. Digits alone
// are never a time, since "3" and "7" are also letters.
pub fn parse(text: [u8]) -> Millis? {
  point = text.find_in(decimal_marks)
  fields = text[..(point else text.size)].split(':').list()
  if fields.size > 3 or (fields.size == 1 and point is none) { return none }

  var seconds = 0
  for index, field in fields {
    value = try field.parse_digits(10)
    if index > 0 and (field.size != 2 or value >= 60) { return none }
    seconds = try (try seconds.checked_mul(60)).checked_add(value)
  }

  fraction = if point is some(at) { try parse_fraction(text[at + 1..]) } else { 0 }
  Millis.of(try (try seconds.checked_mul(1000)).checked_add(fraction))
}

// Reads the digits after a decimal mark as milliseconds, and drops any after the third.
fn parse_fraction(text: [u8]) -> Int? {
  if text.skip(0, digits) < text.size { return none }
  kept = text.first_items(3)
  (try kept.parse_digits(10)) * 10.pow(3 - kept.size)
}
