// The marks that a project types its transcripts with.

import ./times { Millis }

// The marks that go on either side of something.
pub data Brackets { open: Text, close: Text }

// Every character that isn't white space or one of these marks is a letter.
pub data Notation {
  // What follows a speaker's name, such as ":".
  speaker_end: Text,
  // Each kind of overlap bracket. A bracket only pairs with one of its own kind.
  overlaps: List<Brackets>,
  // What ends a line whose turn will go on. Anywhere else in a line, it's a letter.
  turn_breaks: Text,
  // What begins the line where that turn goes on. Anywhere else in a line, it's a letter.
  turn_resumes: Text,
  // What goes around a time. If `close` is empty, white space or the line's end closes it.
  timestamp: Brackets,
}

// Why a notation can't be used.
pub type BadNotation =
  | empty_mark
  // This mark has white space that would keep it from being found.
  | space_in_mark(Text)
  // This mark has two meanings.
  | repeated_mark(Text)
  // This timestamp mark couldn't be told from the time beside it.
  | mark_like_time(Text)

pub BadNotation is Shown {
  fn text(self) -> Text {
    match self {
      :empty_mark => "a mark is empty"
      :space_in_mark(mark) => "the mark \"{mark}\" has white space in it"
      :repeated_mark(mark) => "the mark \"{mark}\" has two meanings"
      :mark_like_time(mark) => "the mark \"{mark}\" couldn't be told from the time beside it"
    }
  }
}

pub fn Notation.validate(self) fails BadNotation {
  brackets = @overlaps.flat_map(kind => [kind.open, kind.close])
  turn_marks = [@turn_breaks, @turn_resumes]
  marks = brackets + turn_marks + [@timestamp.open]
  if @speaker_end.is_empty() or marks.any(mark => mark.is_empty()) { fail :empty_mark }

  // A name may end with a tab, but it can't end on another line.
  if @speaker_end.has('\n') { fail :space_in_mark(@speaker_end) }
  for mark in marks + [@timestamp.close] {
    if mark.char_list().any(c => c.is_space()) { fail :space_in_mark(mark) }
  }

  // A timestamp may share its marks with a bracket, since the time inside tells them apart.
  for index, mark in brackets {
    if brackets[..index].has(mark) or turn_marks.has(mark) { fail :repeated_mark(mark) }
  }

  Brackets { open, close } = @timestamp
  if times.size_at(open) == open.size { fail :mark_like_time(open) }
  if times.size_at(close) > 0 { fail :mark_like_time(close) }
}

// Returns the time and the size of the timestamp that `text` begins with.
pub fn Notation.timestamp_at(self, text: [u8]) -> (Millis, Size)? {
  claim if result is some((time, size)) { size <= text.size and @is_timestamp(text[..size], time) }

  inside = try text.strip_prefix(@timestamp.open)
  time_size = times.size_at(inside)
  rest = try inside[time_size..].strip_prefix(@timestamp.close)

  // With no closing mark, "@0:01.53afak" would lose its 3 to the time.
  if @timestamp.close.is_empty()
      and rest.decode_char(0) is some((next, _))
      and not next.is_space() {
    return none
  }

  (try times.parse(times.visible(inside[..time_size])), text.size - rest.size)
}

// Whether the text has a timestamp's marks, with this time and nothing else visible between them.
pub spec fn Notation.is_timestamp(self, text: [u8], time: Millis) -> Bool {
  Brackets { open, close } = @timestamp
  if text.size < open.size + close.size { return false }
  inside = text[open.size..text.size - close.size]
  text[..open.size] == open.bytes
    and text[text.size - close.size..] == close.bytes
    and times.has_only_a_time(inside)
    and if times.parse(times.visible(inside)) returns parsed { parsed == time }
}
