// Text that begins like a timestamp, and is reported and kept as words.

import /overlap { Reader }
import /src/notation { Brackets, Notation }
import /src/samples { with_overlap, with_timestamp }
import /tests/answers { overlaps, read, reports, turns, with_speakers, words }

test "a damaged timestamp is reported, and kept as it was typed" {
  text = "A: wah <3\nA: <0:75> la<1:2O>"
  expect read(text).map(turns) == [["A1 wah <3", "A2 <0:75> la<1:2O>"]]
  expect read(text).flat_map(reports) == ["2:4 bad_timestamp", "2:11 bad_timestamp"]
}

test "a timestamp with a semicolon, a space or Arabic-Indic digits is reported as damaged" {
  speech = "a <0;12> b < 0:13> c <٠:١٤> <3likom> <3> <0:O5>"
  [stretch] = read("A: {speech}\n<0;12> B: labas") else never
  expect turns(stretch) == ["A1 {speech}", "?2 <0;12> B: labas"]
  expect reports(stretch) == [
    "1:6 bad_timestamp",
    "1:15 bad_timestamp",
    "1:25 bad_timestamp",
    "2:1 bad_timestamp",
    "2:1 no_speaker",
  ]
}

test "a damaged timestamp before a name doesn't make a new speaker" {
  text = "<1.2.3> A: wah"
  expect read(text).map(turns) == [["?1 <1.2.3> A: wah"]]
  expect read(text).flat_map(reports) == ["1:1 bad_timestamp", "1:1 no_speaker"]
}

test "a timestamp with a space in it makes no speaker, and takes no later line" {
  text = "<0:10>\nA: salam\n<0: 12> B: labas\n<0:75> A: safi\n<0:20>"
  speakers: List<Text> = each([], ["A", "B"])
  [stretch] = read(text, with_speakers(speakers)) else never
  expect turns(stretch) == ["A2 salam", "?3 <0: 12> B: labas", "?4 <0:75> A: safi"]
  expect reports(stretch)
    == ["3:1 bad_timestamp", "3:1 no_speaker", "4:1 bad_timestamp", "4:1 no_speaker"]
}

test "a listed name isn't one where it begins a damaged timestamp" {
  [stretch] = read("<3: wah\n<3: 3afak", with_speakers(["<3"])) else never
  expect turns(stretch) == ["<31 wah", "?2 <3: 3afak"]
  expect reports(stretch) == ["2:1 bad_timestamp", "2:1 no_speaker"]
}

test "a damaged timestamp that shares its marks with a bracket is no side of an overlap" {
  text = "[0:10]\nA: mshit [l ssou9]\n[0:75]\nB: [wah]\n[0:20]"
  [stretch] = read(text, Reader(with_timestamp("[", "]"))) else never
  expect stretch.overlaps.is_empty()
  expect turns(stretch) == ["A2 mshit l ssou9", "?3 [0:75]", "B4 wah"]
  expect reports(stretch)
    == ["2:10 unpaired_bracket", "3:1 bad_timestamp", "3:1 no_speaker", "4:4 unpaired_bracket"]
}

test "a damaged timestamp that shares its marks with a bracket doesn't end the overlap it's in" {
  [stretch] = read("A: [mshit [0:75] l]\nB: [wah]", Reader(with_timestamp("[", "]"))) else never
  expect turns(stretch) == ["A1 mshit [0:75] l", "B2 wah"]
  expect words(stretch).size == 4 and words(stretch).all(word => word.overlaps == [0])
  expect reports(stretch) == ["1:11 bad_timestamp"]
}

test "a good timestamp that a longer bracket takes part of is reported as damaged" {
  notation = Notation { ..with_overlap("[[", "]]"), timestamp: Brackets { open: "[", close: "]" } }
  [stretch] = read("A: [[0:05]]\nB: [[wah]]", Reader(notation)) else never
  expect turns(stretch) == ["A1 0:05", "B2 wah"] and overlaps(stretch) == ["0:05|wah"]
  expect reports(stretch) == ["1:4 bad_timestamp"]
}

test "a word with two damaged timestamps gets one warning, at its start" {
  [stretch] = read("A: a<0:75><0;12> b") else never
  expect words(stretch).map(word => word.text) == ["a<0:75><0;12>", "b"]
  expect reports(stretch) == ["1:4 bad_timestamp"]
}

test "a timestamp with no separator isn't damaged, and can be part of a name" {
  [stretch] = read("<012> A: safi") else never
  expect stretch.timelines.map(timeline => timeline.speaker) == ["<012> A"]
  expect turns(stretch) == ["<012> A1 safi"] and stretch.warnings.is_empty()
}
