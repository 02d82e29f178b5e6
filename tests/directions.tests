// Checks that a direction mark, which the typist can't see, changes nothing that they can.

import random
import unicode
import /overlap { Reader }
import /src/notation { Notation }
import /src/samples { survey, with_timestamp }
import /src/timelines { Timing }
import ./answers { lined_up, read, words }
import ./scripts { Script }

// The list is Unicode's, and not the library's. The byte order mark is treated as they are.
fn direction_marks() -> List<Char> {
  ranges = unicode.property_ranges("Bidi_Control") else never
  var marks: List<Char> = ['\u{feff}']
  for range in ranges.chunks(2) {
    for code in range[0]..=range[1] { marks.push(Char.of(u32(code)) else never) }
  }

  marks
}

// Has each kind of line and of mark, and text that only looks like a name or a timestamp.
fn conversation(notation: Notation) -> Text {
  open = notation.timestamp.open
  close = notation.timestamp.close
  """
    {open}0:01{close}
    A: sa[lam] l=dar=
    {open}2.5{close} B : [واه] {open}0:03{close} la
      wa: safi {open}0:04{close}

    A:=mshit {open}0:75{close} {open}3
    {open} 0 ; 12{close} B: {open}٠:١٤{close}
      B: ah {open}0:05{close}3afak
    wa:h safi
    C:
    {open}1:00:09{close}
    """
}

// Shows all that's released but the columns, which count every character.
fn as_seen(text: Str, notation: Notation, mark: Char) -> List<Text> {
  var seen = List<Text>()
  for stretch in read(text, Reader(notation)) {
    seen.push("{stretch.start else -1} to {stretch.end else -1}, {stretch.overlaps.size} overlaps")
    for timeline in stretch.timelines {
      for turn in timeline.turns {
        spelling = turn.spelling().replace("{mark}", "")
        details = turn.words.map(word => (word.overlaps, word.timing))
        seen.push("{timeline.speaker else "?"}{turn.first_line} {spelling} {details}")
      }
    }

    // A line with no speaker is reported at column 1, so a mark can move another warning past that.
    warnings = stretch.warnings.sorted_by(each => (each.place.line, each.problem != :no_speaker))
    for warning in warnings { seen.push("{warning.place.line} {warning.problem}") }
  }

  seen
}

test "any direction mark, typed anywhere, changes nothing that can be seen" {
  marks = direction_marks()
  expect marks.size == 13

  notation = each(survey(), with_timestamp("@", ""), with_timestamp("[", "]"))
  text = conversation(notation)
  for mark in marks {
    plain = as_seen(text, notation, mark)
    for at in 0..=text.size {
      if not text.is_boundary(at) { continue }
      expect as_seen("{text[..at]}{mark}{text[at..]}", notation, mark) == plain
    }

    everywhere = text.char_list().map(c => "{mark}{mark}{c}").join("")
    expect as_seen(everywhere, notation, mark) == plain
  }
}

test "no direction mark moves a bracket out of line" {
  text = "A: mshit [l ssou9]\n<1.5> B: [ah]\nC:\t [fin]"
  for mark in direction_marks() {
    for at in 0..=text.size {
      marked = "{text[..at]}{mark}{text[at..]}"
      overlaps = read(marked, lined_up()).flat_map(stretch => stretch.overlaps)
      expect overlaps.map(overlap => overlap.sides().size) == [3]
    }
  }
}

fn timings(script: Script) -> List<Timing> {
  script.read().flat_map(words).map(word => word.timing)
}

// Whether this byte is inside a name, or inside a mark of several characters.
fn is_in_name_or_mark(script: Script, at: Int) -> Bool {
  Notation { speaker_end, overlaps, turn_breaks, turn_resumes, timestamp } = script.notation
  marks = (overlaps + [timestamp]).flat_map(pair => [pair.open, pair.close])
    + [speaker_end, turn_breaks, turn_resumes]
  (marks + script.rows.filter_map(row => row.speaker)).any(whole => {
    any start in max(0, at - whole.size + 1)..at { script.text.bytes[start..].starts_with(whole) }
  })
}

test "direction marks change no time in a made-up conversation, outside its names and marks" {
  marks = direction_marks()
  is_lined_up = each(false, true)
  var rng = random.new(1), estimate_count = 0
  for seed in 0..u64(2000) {
    script = scripts.make_up(seed, is_lined_up)
    var text = "", at = 0
    for c in script.text.chars {
      text.push_char(c)
      at += c.utf8_size()
      if rng.below(4) == 0 and not is_in_name_or_mark(script, at) {
        text.push_char(marks[rng.below(marks.size)])
      }
    }

    plain = timings(script)
    expect timings(Script { ..script, text }) == plain
    estimate_count += plain.count(timing => timing is :estimated(_))
  }

  expect estimate_count > 1000
}
