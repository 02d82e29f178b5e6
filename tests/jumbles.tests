// Checks that no harm is done to text that nobody meant as a transcript, where no model can say
// what the answer is.

import random
import unicode
import /overlap { Reader }
import /src/notation { Notation }
import /src/samples { survey }
import /src/stretches { Stretch }
import /src/timelines { Speaker, Word }
import ./answers { read, words_in }
import ./scripts { notations, reader_for }

type Fragment =
  | name
  | other_name
  | speaker_end
  | opens(Bool)
  | closes(Bool)
  | resumes
  | breaks
  | time(u8)
  | half_time
  | newline
  | space
  | invisible
  | text(Text)

fn spell(fragment: Fragment, notation: Notation) -> Text {
  match fragment {
    :name => "\nA{notation.speaker_end} "
    :other_name => "\nB{notation.speaker_end}"
    :speaker_end => notation.speaker_end
    :opens(is_second) => notation.overlaps[if is_second { 1 } else { 0 }].open
    :closes(is_second) => notation.overlaps[if is_second { 1 } else { 0 }].close
    :resumes => notation.turn_resumes
    :breaks => notation.turn_breaks
    :time(second) => "{notation.timestamp.open}{second}.0{notation.timestamp.close}"
    :half_time => "{notation.timestamp.open}0:"
    :newline => "\n"
    :space => " "
    :invisible => "\u{200f}"
    :text(text) => text
  }
}

const common_fragments: List<Fragment> = [
  :name,
  :other_name,
  :speaker_end,
  :opens(false),
  :opens(true),
  :closes(false),
  :closes(true),
  :resumes,
  :breaks,
  :time(1),
  :time(2),
  :time(3),
  :half_time,
  :newline,
  :space,
  :invisible,
  :text("A"),
  :text("1"),
  :text("واه"),
  :text("\r"),
]

test "any jumble of marks and text is read without harm" (fragments: List<Fragment>) {
  for notation in notations { check(fragments, notation) }
}

test "long jumbles of a few fragments are read without harm" {
  var rng = random.new(1)
  for round in 0..20_000 {
    few = rng.sample(common_fragments, rng.between(3, 12))
    fragments = List.filled_by(rng.below(40), _ => few[rng.below(few.size)])
    check(fragments, notations[round % notations.size])
  }
}

test "a name may be listed just if a line can be typed that's read as that speaker's" {
  // With these marks, a name may end as the mark begins, or have no space in it.
  odd_marks = ["::", ": ", " "].map(speaker_end => Notation { ..survey(), speaker_end })
  var rng = random.new(2), accepted = 0
  for notation in notations + odd_marks {
    for _ in 0..3000 {
      fragments =
        List.filled_by(rng.below(5), _ => common_fragments[rng.below(common_fragments.size)])
      name =
        fragments.map(fragment => spell(fragment, notation)).join(["", "", "A", ":"][rng.below(4)])
      is_read = ["", "\u{a0}"].any(gap => {
        line = "{name}{gap}{notation.speaker_end} wah"
        spoken = read(line, Reader(notation)).flat_map(words_by_speaker)
        spoken.any(((speaker, _)) => speaker == name)
      })

      expect is_listable(name, notation) == is_read
      if is_read { accepted += 1 }
    }
  }

  expect accepted > 1000
}

fn is_listable(name: Text, notation: Notation) -> Bool {
  _ = Reader.with_speakers(notation, [name]) catch _ { return false }
  true
}

fn check(fragments: [Fragment], notation: Notation) {
  text = fragments.map(fragment => spell(fragment, notation)).join("")
  for is_lined_up in [false, true] {
    check_text(text, notation, [], is_lined_up)
    check_text(text, notation, ["A", "واه"], is_lined_up)
  }
}

fn check_text(text: Str, notation: Notation, listed: [Text], is_lined_up: Bool) {
  stretches = read(text, reader_for(notation, listed, is_lined_up))
  spoken = stretches.flat_map(words_by_speaker)
  for _, own in spoken.group_by(((speaker, _)) => speaker) {
    expect own.map(((_, word)) => (word.place.line, word.place.column)).is_sorted()
  }

  lines = text.split('\n').list()
  expect spoken.all(((_, word)) => 1 <= word.place.line <= lines.size)
  for index, line in lines {
    check_line(line, spoken.filter(((_, word)) => word.place.line == index + 1), notation, listed)
  }

  for stretch in stretches {
    check_times(stretch)
    if not listed.is_empty() { check_speakers(stretch, listed) }
  }
}

fn check_speakers(stretch: Stretch, listed: [Text]) {
  sides = stretch.overlaps.flat_map(overlap => overlap.sides())
  for speaker in stretch.timelines.map(each => each.speaker) + sides.map(each => each.speaker) {
    if speaker is some(name) { expect listed.has(name) }
  }
}

fn words_by_speaker(stretch: Stretch) -> List<(Speaker, Word)> {
  stretch.timelines.flat_map(timeline => words_in(timeline).map(word => (timeline.speaker, word)))
}

// Each word is what was typed at its place, and no letter is left between the words.
fn check_line(line: Str, spoken: [(Speaker, Word)], notation: Notation, listed: [Text]) {
  chars = line.char_list()
  var gaps = List<Text>(), done = 0
  for (speaker, word) in spoken {
    start = word.place.column - 1
    expect speaker == spoken[0].0 and done <= start
    expect chars[start..].first_items(word.text.char_count()) == word.text.char_list()
    expect not word.text.is_empty() and not word.text.char_list().any(c => c.is_space())
    gaps.push(without_marks(chars[done..start], notation))
    done = start + word.text.char_count()
  }

  tail = without_marks(chars[done..], notation)
  Notation { turn_resumes, turn_breaks, .. } = notation
  if spoken.is_empty() {
    // No timeline says whose line this is, so any text before a speaker mark may be a name, unless
    // there's a list.
    unspoken: List<Text> = ["", turn_resumes, turn_breaks, turn_resumes + turn_breaks]
    labels = listed.map(name => without_marks("{name}{notation.speaker_end}".char_list(), notation))
    is_named = listed.is_empty() or labels.any(label => tail.starts_with(label))
    expect unspoken.has(tail) or (is_named and unspoken.has(after_name(line, notation) else tail))
    return
  }

  name = without_marks("{spoken[0].0 else ""}{notation.speaker_end}".char_list(), notation)
  openings: List<Text> = ["", turn_resumes, name, name + turn_resumes]
  expect openings.has(gaps[0])
  expect gaps[1..].all(gap => gap.is_empty())
  expect tail.is_empty() or tail == turn_breaks
}

// Returns what's left after the first speaker mark that follows the line's timestamps.
fn after_name(line: Str, notation: Notation) -> Text? {
  var rest = after_blanks(line)
  while after_timestamp(rest, notation) is some(after) { rest = after_blanks(after) }

  without_marks((try rest.cut_text(notation.speaker_end).1).char_list(), notation)
}

// Takes out white space, invisible characters, brackets and all that's shaped like a timestamp.
fn without_marks(chars: [Char], notation: Notation) -> Text {
  text = chars.map(c => "{c}").join("")
  brackets = notation.overlaps.flat_map(kind => [kind.open, kind.close])
  var left = "", rest = text[..]
  while rest.bytes.decode_char(0) is some((c, size)) {
    if after_timestamp(rest, notation) is some(after) {
      rest = after
    } else if brackets.filter(mark => rest.starts_with(mark)).max_by(mark => mark.size)
        is some(mark) {
      rest = rest[mark.size..]
    } else {
      if not is_blank(c) { left.push_char(c) }
      rest = rest[size..]
    }
  }

  left
}

fn after_blanks(text: Str) -> Str {
  var rest = text
  while rest.bytes.decode_char(0) is some((c, size)) and is_blank(c) { rest = rest[size..] }
  rest
}

fn is_blank(c: Char) -> Bool { c.is_space() or is_invisible(c) }

fn is_invisible(c: Char) -> Bool {
  c is '\u{200e}' | '\u{200f}' | '\u{61c}' | '\u{feff}'
    or c is '\u{202a}'..='\u{202e}' | '\u{2066}'..='\u{2069}'
}

fn after_timestamp(text: Str, notation: Notation) -> Str? {
  from text

  inside = try text.strip_prefix(notation.timestamp.open)
  (time, rest) =
    unicode.split_prefix_where(inside, c => c is '0'..='9' | ':' | '.' | ',' or is_invisible(c))
  if time.find_in(ascii_set(":.,")) is none { return none }
  rest.strip_prefix(notation.timestamp.close)
}

// No estimate strays outside its stretch, and no word is left without times unexplained.
fn check_times(stretch: Stretch) {
  is_explained =
    stretch.warnings.any(each => each.problem is :time_runs_backward(_) | :crossed_overlap(_))
  for (_, word) in words_by_speaker(stretch) {
    match word.timing {
      :estimated(time) => {
        expect [stretch.start else 0, time.earliest, time.start, time.end, time.latest].is_sorted()
        if stretch.end is some(end) { expect time.latest <= end }
      }
      :after(_) => expect stretch.end is none
      :before(_) => expect stretch.start is none
      :unknown => expect stretch.start is none and stretch.end is none
      :impossible => expect is_explained
    }
  }
}
