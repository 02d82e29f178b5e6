// Types timestamps with every kind of slip, anywhere in a line. Each that README.md calls damaged
// has to be reported and come back as words, so that no name has any of it.

import random
import /src/notation { Notation }
import /src/samples { survey, with_timestamp }
import /src/stretches { Stretch }
import /src/timelines { Word }
import /src/warnings { Place }
import ./scripts { read }

// Each kind of separator is a speaker mark in one of these, and so is white space.
const notations: List<Notation> = [
  survey(),
  Notation { ..survey(), speaker_end: ";" },
  Notation { ..with_timestamp("@", ""), speaker_end: "\t" },
  Notation { ..with_timestamp("t:", ";"), speaker_end: ":" },
  Notation { ..with_timestamp(">", "|"), speaker_end: " >" },
  Notation { ..with_timestamp("«", "»"), speaker_end: "." },
  Notation { ..with_timestamp("|", "|"), speaker_end: "," },
]

// Each part is sometimes one that makes a good timestamp, and sometimes one that makes a word.
const gaps: List<Text> = ["", "", "", "", "", " ", "\t", "\u{a0} ", "\u{200f}", " \u{2069} "]
const numbers: List<Text> = ["0", "12", "05", "75", "٠", "١٩", "1\u{200e}٤", "1 2", "O", "۴", ""]
const separators: List<Text> = [":", ":", ":", ";", ".", ",", "؛", "::", ""]

fn one_of(edit rng: random.Rng, texts: [Text]) -> Text { texts[rng.below(texts.size)] }

fn make_up_timestamp(edit rng: random.Rng, notation: Notation) -> Text {
  var text = copy notation.timestamp.open
  for part in [gaps, numbers, gaps, separators, gaps, numbers] { text.add(one_of(edit rng, part)) }
  if rng.below(4) > 0 { text.add(notation.timestamp.close) }
  text
}

fn make_up(edit rng: random.Rng, notation: Notation) -> Text {
  Notation { speaker_end, turn_breaks, turn_resumes, timestamp, .. } = notation
  brackets = notation.overlaps.flat_map(kind => [kind.open, kind.close])
  fragments = brackets
    + ["\n", "\n", "\nA{speaker_end} ", " B{speaker_end} ", " ", " ", "wah"]
    + [turn_breaks, turn_resumes, timestamp.close, "{timestamp.open}0:05{timestamp.close}"]
    // This makes a known name of what begins a timestamp.
    + ["\n{timestamp.open}0{speaker_end} wah\n"]
  parts = List.filled_by(rng.between(1, 12), _ => {
    if rng.below(3) == 0 {
      make_up_timestamp(edit rng, notation)
    } else {
      one_of(edit rng, fragments)
    }
  })

  parts.join("")
}

// Shows a digit as 9, a separator as a colon, white space as a space, and any other letter as x.
fn shape_of(c: Char) -> Text {
  match c {
    '0'..='9' | '\u{660}'..='\u{669}' => "9"
    ':' | ';' | '.' | ',' => ":"
    '\u{200e}' | '\u{200f}' | '\u{2069}' => ""
    else => if c.is_space() { " " } else { "x" }
  }
}

// Returns how many characters the four parts take, if the text begins with them.
fn size_of_parts(text: Str, notation: Notation) -> Int? {
  var shape = ""
  for at, c in (try text.strip_prefix(notation.timestamp.open)).char_list() {
    shape.add(shape_of(c))
    (first, rest) = shape.cut(':')
    is_number = not first.is_blank() and first.trim().bytes.all(byte => byte == '9')
    if is_number and rest?.trim() == "9" { return notation.timestamp.open.char_count() + at + 1 }
  }

  none
}

// A damaged timestamp's place, and how many characters its four parts take.
data Damaged { place: Place, size: Int }

fn damaged_in(text: Str, notation: Notation) -> List<Damaged> {
  var found = List<Damaged>()
  for index, line in text.split('\n').list() {
    var good_end = 0
    for at in 0..line.size {
      if at < good_end or not line.is_boundary(at) { continue }
      if notation.timestamp_at(line[at..]) is some((_, size)) {
        good_end = at + size
      } else if size_of_parts(line[at..], notation) is some(size) {
        place = Place { line: index + 1, column: line[..at].char_count() + 1 }
        found.push(Damaged { place, size })
      }
    }
  }

  found
}

fn word_at(stretches: [Stretch], place: Place) -> Word? {
  timelines = stretches.flat_map(stretch => stretch.timelines)
  words = timelines.flat_map(timeline => timeline.turns.flat_map(turn => turn.words))
  words.first_where(word => {
    word.place.line == place.line and 0 <= place.column - word.place.column < word.text.char_count()
  })
}

// Returns how many damaged timestamps the text has.
fn check(text: Str, notation: Notation, listed: [Text]) -> Int {
  stretches = read(text, notation, listed)
  damaged = damaged_in(text, notation)
  lines = text.split('\n').map(line => line.char_list())
  for each in damaged {
    Place { line, column } = each.place
    for at in column..column + each.size {
      is_blank = shape_of(lines[line - 1][at - 1]).is_blank()
      expect is_blank or word_at(stretches, Place { line, column: at }) is not none
    }
  }

  // There's a warning at each word that one begins in, and at no other.
  warnings = stretches.flat_map(stretch => stretch.warnings)
  var expected = damaged.filter_map(each => word_at(stretches, each.place)?.place)
  expected.dedup()
  reported = warnings.filter(each => each.problem is :bad_timestamp).map(each => each.place)
  expect reported == expected
  damaged.size
}

test "a damaged timestamp is reported and comes back as words, and nothing else is reported as one" {
  notation = each(notations)
  listed: List<Text> = each([], ["A", "B"])
  var rng = random.new(1), count = 0
  for _ in 0..3000 {
    count += check(make_up(edit rng, notation), notation, listed)
  }

  expect count > 1000
}
