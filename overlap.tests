// What the reader's calls release and refuse. How a transcript is read is in tests/examples/.

import ./src/samples { survey }
import ./tests/answers { read, spans, turns }

test "a stretch is released when the line with its timestamp ends" {
  var reader = Reader(survey())
  expect reader.push("<0:01>\nA: wa7ed\n<0:02>").is_empty()

  released = reader.push("\nA: jouj <0:03> tlata\n")
  expect released.map(turns) == [["A2 wa7ed"], ["A4 jouj"]]
  expect released.map(stretch => (stretch.start, stretch.end)) == [(1000, 2000), (2000, 3000)]
  expect reader.finish().map(turns) == [["A4 tlata"]]
}

test "an empty transcript has no stretches" {
  expect read(each("", "\n\n", "<0:01>\n<0:02>")).is_empty()
}

test "a step that's given late applies to the stretches that are yet to be released" {
  var reader = Reader(survey())
  expect reader.push("<0:10>\nA: ah\n").is_empty()
  expect read("B: la\n<0:15>", reader.with_step(1000)).flat_map(spans)
    == ["ah 10000-13000", "la 13000-15000"]
}

test "each warning says where it is and what's wrong" {
  text = "wah <1:2>\nA: =la] [safi=\n<0:09>\nB: [a] \{b}\nC: \{c} [d]\n<0:08>"
  expect read(text).flat_map(stretch => stretch.warnings.map(warning => "{warning}")) == [
    "1:1: this line has no speaker",
    "1:5: this looks like a timestamp, but can't be read as one",
    "2:4: this speaker has no broken turn to resume",
    "2:7: this bracket was never opened",
    "2:9: this bracket is never closed",
    "2:9: no other speaker has a bracket to go with this one",
    "5:4: this overlap with 4:8 crosses another one",
    "5:8: this overlap with 4:4 crosses another one",
    "6:1: this time is earlier than the one at 3:1, which it has to follow",
    "2:14: this turn breaks off, and is never resumed",
  ]
}

test "a list is refused for its first name that could never be read" {
  expect Reader.with_speakers(survey(), ["Amina", "3ziz:", "[B]"]) fails BadName { name: "3ziz:" }
  expect "{BadName { name: "3ziz:" }}" == "\"3ziz:\" could never be read as a speaker's name"

  bad = each(
    "",
    "Amina ",
    "=A",
    "a".repeat(201),
    "[B]",
    "A=",
    "\u{200f}A",
    "A\nB",
    "A <1.5>",
    "<1.2.3",
    "< 0;1",
  )
  expect Reader.with_speakers(survey(), ["Amina", bad]) fails BadName { name } and name == bad
}

test "a list may repeat a name, and have any that a line could begin with" {
  _ = Reader.with_speakers(survey(), ["Amina", "Amina"])
  _ = Reader.with_speakers(survey(), ["ش".repeat(200), "Si \u{200f}Mo", "l=7aj", "<3"])
}

test "a bad notation is refused before its list is looked at" {
  notation = Notation { ..survey(), speaker_end: "" }
  expect Reader.with_speakers(notation, ["Amina"]) fails BadNotation.empty_mark
}

test "a lined-up reader refuses the same notations and lists" {
  expect Reader.lined_up(survey(), ["Amina", "3ziz:"]) fails BadName { name: "3ziz:" }
  expect Reader.lined_up(Notation { ..survey(), speaker_end: "" }, []) fails BadNotation.empty_mark
}

test "a step below 1 is refused" {
  bad = each(0, -40, Int.min_value())
  expect Reader(survey()).with_step(bad) fails BadStep { step } and step == bad
}
