// Says which bytes of a line have to stay letters, so that a damaged timestamp comes back as it was
// typed. Otherwise a bracket or a continuation mark could take part of it, as in "[0:75]".

import ./notation { Notation }

// What a line's damaged timestamps keep, as far as the line has been split.
pub type Damage {
  // The first byte that has been kept, and the end of the last.
  start: Size? = none,
  end: Size = 0,
  awaits_close: Bool = false,
}

pub fn Damage.new() -> Damage { Damage {} }

// Keeps any damaged timestamp that begins at this byte, or the closing mark of the last one.
pub fn Damage.notice(edit self, line: [u8], at: Size, notation: Notation) {
  claim at < @end or notation.is_undamaged(line, at, at + 1)

  if notation.damaged_timestamp_at(line[at..]) is some(size) {
    (@start, @end, @awaits_close) = (@start else at, max(@end, at + size), true)
  } else if at >= @end and @is_closed_by(line[at..], notation) {
    (@end, @awaits_close) = (at + notation.timestamp.close.size, false)
  }
}

// A closing mark that comes after a bracket or a good timestamp isn't a damaged timestamp's.
pub fn Damage.give_up_close(edit self) { @awaits_close = false }

fn Damage.is_closed_by(self, text: [u8], notation: Notation) -> Bool {
  @awaits_close and text.starts_with(notation.timestamp.close)
}

// Returns how many of the `size` bytes at the last one noticed can be taken for a mark.
pub fn Damage.room(self, line: [u8], at: Size, size: Size, notation: Notation) -> Size {
  claim result <= size and if at < @end { result == 0 }
  claim notation.is_undamaged(line, at + 1, at + result)

  if at < @end { return 0 }
  for offset in 1..size {
    text = line[at + offset..]
    if notation.damaged_timestamp_at(text) is not none or @is_closed_by(text, notation) {
      return offset
    }
  }

  size
}

// Whether all that was kept is at this byte or after it.
pub fn Damage.is_after(self, at: Int) -> Bool { at <= (@start else at) }

// Whether all that was kept is before this byte.
pub fn Damage.is_before(self, at: Int) -> Bool { @end <= at }
