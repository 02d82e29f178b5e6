// Types timestamps with every kind of slip, anywhere in a line. Each that README.md calls damaged
// has to be reported and come back as words, so that no name, bracket or other mark has any of it.

import random
import /overlap { Reader }
import /src/notation { Brackets, Notation }
import /src/samples { survey, with_corners, with_overlap, with_timestamp }
import /src/stretches { Stretch }
import /src/timelines { Word }
import /src/warnings { Place }
import ./answers { read, words }

const notations: List<Notation> = [
  // Each kind of separator is a speaker mark in one of these, and so is white space.
  survey(),
  Notation { ..survey(), speaker_end: ";" },
  Notation { ..with_timestamp("@", ""), speaker_end: "\t" },
  Notation { ..with_timestamp("t:", ";"), speaker_end: ":" },
  Notation { ..with_timestamp(">", "|"), speaker_end: " >" },
  Notation { ..with_timestamp("«", "»"), speaker_end: "." },
  Notation { ..with_timestamp("|", "|"), speaker_end: "," },
  // In these, another mark is the same as a timestamp's, or is part of one, or takes its digits.
  with_timestamp("[", "]"),
  with_timestamp("[", ""),
  with_timestamp("[[", "]]"),
  Notation { ..with_corners(), timestamp: Brackets { open: "t[", close: "⌉" } },
  with_timestamp("=", "="),
  Notation { ..survey(), turn_resumes: "<", turn_breaks: ">" },
  Notation { ..with_timestamp("[", "]"), overlaps: [Brackets { open: "[1", close: "2]" }] },
]

// In these, a longer mark can take a timestamp's first character.
const hiding_notations: List<Notation> = [
  Notation { ..with_overlap("[[", "]]"), timestamp: Brackets { open: "[", close: "]" } },
  Notation { ..survey(), turn_resumes: "=<", turn_breaks: ">=" },
]

// Each part is sometimes one that makes a good timestamp, and sometimes one that makes a word.
const gaps: List<Text> = ["", "", "", "", "", " ", "\t", "\u{a0} ", "\u{200f}", " \u{2069} "]
const numbers: List<Text> = ["0", "12", "05", "75", "٠", "١٩", "1\u{200e}٤", "1 2", "O", "۴", ""]
const separators: List<Text> = [":", ":", ":", ";", ".", ",", "؛", "::", ""]

fn one_of(edit rng: random.Rng, texts: [Text]) -> Text { texts[rng.below(texts.size)] }

fn make_up_timestamp(edit rng: random.Rng, notation: Notation) -> Text {
  var text = copy notation.timestamp.open
  for part in [gaps, numbers, gaps, separators, gaps, numbers] { text.add(one_of(edit rng, part)) }
  if rng.below(4) > 0 { text.add(notation.timestamp.close) }
  text
}

fn make_up(edit rng: random.Rng, notation: Notation) -> Text {
  Notation { speaker_end, turn_breaks, turn_resumes, timestamp, .. } = notation
  brackets = notation.overlaps.flat_map(kind => [kind.open, kind.close])
  fragments = brackets
    + ["\n", "\n", "\nA{speaker_end} ", " B{speaker_end} ", " ", " ", "wah"]
    + [turn_breaks, turn_resumes, timestamp.close, "{timestamp.open}0:05{timestamp.close}"]
    // This makes a known name of what begins a timestamp.
    + ["\n{timestamp.open}0{speaker_end} wah\n"]
  parts = List.filled_by(rng.between(1, 12), _ => {
    if rng.below(3) == 0 {
      make_up_timestamp(edit rng, notation)
    } else {
      one_of(edit rng, fragments)
    }
  })

  parts.join("")
}

// Shows a digit as 9, a separator as a colon, white space as a space, and any other letter as x.
fn shape_of(c: Char) -> Text {
  match c {
    '0'..='9' | '\u{660}'..='\u{669}' => "9"
    ':' | ';' | '.' | ',' => ":"
    '\u{200e}' | '\u{200f}' | '\u{2069}' => ""
    else => if c.is_space() { " " } else { "x" }
  }
}

// Returns how many characters the four parts take, if the text begins with them.
fn size_of_parts(text: Str, notation: Notation) -> Int? {
  var shape = ""
  for at, c in (try text.strip_prefix(notation.timestamp.open)).char_list() {
    shape.add(shape_of(c))
    (first, rest) = shape.cut(':')
    is_number = not first.is_blank() and first.trim().bytes.all(byte => byte == '9')
    if is_number and rest?.trim() == "9" { return notation.timestamp.open.char_count() + at + 1 }
  }

  none
}

// Returns how many characters come before the next closing mark, unless a bracket or a timestamp
// comes first.
fn distance_to_close(text: Str, notation: Notation) -> Int? {
  between = text[..try text.find_bytes(notation.timestamp.close)]
  for kind in notation.overlaps {
    if between.contains(kind.open) or between.contains(kind.close) { return none }
  }

  for at in 0..=between.size {
    if text.is_boundary(at) and size_of_parts(text[at..], notation) is not none { return none }
  }

  between.char_count()
}

// `kept` has the place of each visible character of its four parts and its closing mark.
data Damaged { place: Place, kept: List<Place> }

fn damaged_at(line: Str, at: Int, number: Int, notation: Notation) -> Damaged? {
  chars = line.char_list()
  start = line[..at].char_count()
  end = start + try size_of_parts(line[at..], notation)
  var kept = List.filled_by(end - start, offset => start + offset)
  if distance_to_close(chars[end..].map(c => "{c}").join(""), notation) is some(distance) {
    for offset in 0..notation.timestamp.close.char_count() { kept.push(end + distance + offset) }
  }

  kept.retain(index => not shape_of(chars[index]).is_blank())
  places = kept.map(index => Place { line: number, column: index + 1 })
  Damaged { place: places[0], kept: places }
}

fn damaged_in(text: Str, notation: Notation) -> List<Damaged> {
  var found = List<Damaged>()
  for index, line in text.split('\n').list() {
    var good_end = 0
    for at in 0..line.size {
      if at < good_end or not line.is_boundary(at) { continue }
      if notation.timestamp_at(line[at..]) is some((_, size)) {
        good_end = at + size
      } else if damaged_at(line, at, index + 1, notation) is some(damaged) {
        found.push(damaged)
      }
    }
  }

  found
}

fn word_at(stretches: [Stretch], place: Place) -> Word? {
  stretches.flat_map(words).first_where(word => {
    word.place.line == place.line and 0 <= place.column - word.place.column < word.text.char_count()
  })
}

fn reported_in(stretches: [Stretch]) -> List<Place> {
  warnings = stretches.flat_map(stretch => stretch.warnings)
  warnings.filter(each => each.problem is :bad_timestamp).map(each => each.place)
}

test "a damaged timestamp is reported, and comes back as words" {
  notation = each(notations + hiding_notations)
  listed: List<Text> = each([], ["A", "B"])
  var rng = random.new(1), count = 0
  for _ in 0..3000 {
    text = make_up(edit rng, notation)
    stretches = read(text, Reader.with_speakers(notation, listed))
    for damaged in damaged_in(text, notation) {
      expect damaged.kept.all(place => word_at(stretches, place) is not none)
      expect word_at(stretches, damaged.place) is some(word)
        and reported_in(stretches).has(word.place)
      count += 1
    }
  }

  expect count > 1000
}

test "no other word is reported as a damaged timestamp" {
  notation = each(notations)
  listed: List<Text> = each([], ["A", "B"])
  var rng = random.new(1)
  for _ in 0..3000 {
    text = make_up(edit rng, notation)
    stretches = read(text, Reader.with_speakers(notation, listed))
    var expected =
      damaged_in(text, notation).filter_map(each => word_at(stretches, each.place)?.place)
    expected.dedup()
    expect reported_in(stretches) == expected
  }
}

test "a bracket that's no part of a damaged timestamp never comes back in a word" {
  notation = with_timestamp("[", "]")
  var rng = random.new(1)
  for _ in 0..3000 {
    text = make_up(edit rng, notation)
    stretches = read(text, Reader(notation))
    kept = damaged_in(text, notation).flat_map(each => each.kept)
    for index, line in text.split('\n').list() {
      for at, c in line.char_list() {
        place = Place { line: index + 1, column: at + 1 }
        if c is '[' | ']' {
          expect (word_at(stretches, place) is not none) == kept.has(place)
        }
      }
    }
  }
}
