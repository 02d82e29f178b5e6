// Checks that a direction mark, which the typist can't see, changes nothing that they can.

import unicode
import /src/notation { Notation }
import /src/samples { survey, with_timestamp }
import ./scripts { read }

// The list is Unicode's, and not the library's. The byte order mark is treated as they are.
fn direction_marks() -> List<Char> {
  ranges = unicode.property_ranges("Bidi_Control") else never
  var marks: List<Char> = ['\u{feff}']
  for range in ranges.chunks(2) {
    for code in range[0]..=range[1] { marks.push(Char.of(u32(code)) else never) }
  }

  marks
}

// Has each kind of line and of mark, and text that only looks like a name or a timestamp.
fn conversation(notation: Notation) -> Text {
  open = notation.timestamp.open
  close = notation.timestamp.close
  """
    {open}0:01{close}
    A: sa[lam] l=dar=
    {open}2.5{close} B : [واه] {open}0:03{close} la
      wa: safi {open}0:04{close}

    A:=mshit {open}0:75{close} {open}3
      B: ah {open}0:05{close}3afak
    wa:h safi
    C:
    {open}1:00:09{close}
    """
}

// Shows all that's released but the columns and the guesses, since both count a word's characters.
fn as_seen(text: Str, notation: Notation, mark: Char) -> List<Text> {
  var seen = List<Text>()
  for stretch in read(text, notation) {
    seen.push("{stretch.start else -1} to {stretch.end else -1}, {stretch.overlaps.size} overlaps")
    for timeline in stretch.timelines {
      for turn in timeline.turns {
        spelling = turn.spelling().replace("{mark}", "")
        overlaps = turn.words.map(word => word.overlaps)
        seen.push("{timeline.speaker else "?"}{turn.first_line} {spelling} {overlaps}")
      }
    }

    for warning in stretch.warnings { seen.push("{warning.place.line} {warning.problem}") }
  }

  seen
}

test "any direction mark, typed anywhere, changes nothing that can be seen" {
  marks = direction_marks()
  expect marks.size == 13

  notation = each(survey(), with_timestamp("@", ""), with_timestamp("[", "]"))
  text = conversation(notation)
  for mark in marks {
    plain = as_seen(text, notation, mark)
    for at in 0..=text.size {
      if not text.is_boundary(at) { continue }
      expect as_seen("{text[..at]}{mark}{text[at..]}", notation, mark) == plain
    }

    everywhere = text.char_list().map(c => "{mark}{mark}{c}").join("")
    expect as_seen(everywhere, notation, mark) == plain
  }
}

test "no direction mark moves a bracket out of line" {
  text = "A: mshit [l ssou9]\n<1.5> B: [ah]\nC:\t [fin]"
  for mark in direction_marks() {
    for at in 0..=text.size {
      marked = "{text[..at]}{mark}{text[at..]}"
      overlaps = read(marked, survey(), is_lined_up: true).flat_map(stretch => stretch.overlaps)
      expect overlaps.map(overlap => overlap.sides().size) == [3]
    }
  }
}
