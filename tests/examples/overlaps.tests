// Which brackets pair in a transcript that isn't lined up, and what's reported of the others.

import /overlap { Reader }
import /src/samples { with_overlap }
import /tests/answers { overlaps, read, reports, spans, turns, words }

test "overlapping words begin and end together" {
  text = "<0:00>\nA: sa[lam] 3li\nB: [la]\nA: ah\n<0:10>"
  expect read(text).flat_map(overlaps) == ["lam|la"] and read(text).flat_map(reports).is_empty()
  expect read(text).flat_map(spans)
    == ["sa 0-2000", "lam 2000-5000", "3li 5000-8000", "ah 8000-10000", "la 2000-5000"]
}

test "one turn may be overlapped by several others" {
  text = "A: [a] b\n  [c] [d]\nB: [e] [f]\nC: [g] [h]\nB: [i]"
  expect read(text).flat_map(overlaps) == ["a|e", "c|f", "d|g", "i|h"]
    and read(text).flat_map(reports).is_empty()
}

test "a second kind of bracket brings in a third voice" {
  text = "A: [\{a}]\nB: [b]\nC: \{c}"
  expect read(text).flat_map(overlaps) == ["a|b", "a|c"] and read(text).flat_map(reports).is_empty()
}

test "three voices begin and end together, in whichever order their brackets are typed" {
  line = "A: {each("[\{", "\{[")}a{each("}]", "]}")}"
  expect read("<0:00>\n{line}\nB: [b]\nC: c <0:03> \{d} <0:05> e\n<0:10>").flat_map(spans)
    == ["a 3000-5000", "b 3000-5000", "c 0-3000", "d 3000-5000", "e 5000-10000"]
}

test "a word's overlaps are in order, however its brackets were opened" {
  found = read("A: [a] \{b}\nB: \{[c]}").flat_map(words)
  expect found.map(word => word.overlaps) == [[0], [1], [0, 1]]
}

test "an overlap may go on in a resumed turn" {
  text = "A: [a=\nB: [b c]\nA: =d] e"
  expect read(text).flat_map(overlaps) == ["a|d|b|c"] and read(text).flat_map(reports).is_empty()
}

test "a resuming mark with no broken turn keeps its line in an overlap that's open" {
  [stretch] = read("<0:10>\nA: [mshit\nB: [ah]\nA: =l] dar\n<0:19>") else never
  expect turns(stretch) == ["A2 mshit", "A4 l dar", "B3 ah"]
  expect overlaps(stretch) == ["mshit|l|ah"] and reports(stretch) == ["4:4 nothing_to_resume"]
  expect spans(stretch)
    == ["mshit 10000-15000", "l 15000-16000", "dar 16000-19000", "ah 10000-16000"]
}

test "a numbered bracket takes the digit that a word begins with" {
  [stretch] = read("A: [3likom]", Reader(with_overlap("[3", "3]"))) else never
  expect words(stretch).map(word => "{word.text} {word.place}") == ["likom 1:6"]
  expect reports(stretch)
    == ["1:4 unclosed_bracket", "1:4 unpaired_bracket", "1:11 unopened_bracket"]
}

test "a stray bracket is reported at its own line, and takes no later one's partner" {
  text = "A: [a]\nB: b\nB: [c]\nA: [d]\nA: e]"
  expect read(text).flat_map(overlaps) == ["d|c"]
  expect read(text).flat_map(reports) == ["1:4 unpaired_bracket", "5:5 unopened_bracket"]
}

test "a forgotten closing bracket doesn't cost its partner the overlap" {
  text = "A: [a [b]\nB: [c] [d]"
  expect read(text).flat_map(overlaps) == ["a|c", "b|d"]
    and read(text).flat_map(reports) == ["1:4 unclosed_bracket"]
}

test "brackets are never paired across a closed stretch" {
  expect read("A: [a]\n<0:05>\nB: [b]").flat_map(overlaps).is_empty()
  expect read("A: [a]\n<0:05>\nB: [b]").flat_map(reports)
    == ["1:4 unpaired_bracket", "3:4 unpaired_bracket"]
  expect read("A: [a\n<0:05>\n  b]").flat_map(reports)
    == ["1:4 unclosed_bracket", "1:4 unpaired_bracket", "3:4 unopened_bracket"]
}

test "empty brackets come back as an overlap if they pair, and are reported if they don't" {
  released = read("<0:01>\nA: []\nB: []\n<0:02>")
  expect released.map(stretch => (stretch.start, stretch.end)) == [(1000, 2000)]
  expect released[0].overlaps.map(each => (each.first.speaker, each.second.speaker)) == [("A", "B")]
  expect read("A: []").flat_map(reports) == ["1:4 unpaired_bracket"]
}

test "overlaps that begin together for one speaker, and apart for the other, are reported" {
  expect read("A: \{[a}]\nB: [b \{c}]").flat_map(reports)
    == ["2:4 crossed_overlap(1:5)", "2:7 crossed_overlap(1:4)"]
  expect read("A: [\{a}]\nB: [b \{c}]").flat_map(reports)
    == ["2:4 crossed_overlap(1:4)", "2:7 crossed_overlap(1:5)"]
}

test "overlaps that cross are reported, and the words around them keep their times" {
  text = "<0:00>\nA: aaa [b] \{c} ddd\nB: \{e} [f]\n<0:10>"
  expect read(text).flat_map(reports) == ["3:4 crossed_overlap(2:12)", "3:8 crossed_overlap(2:8)"]
  expect read(text).flat_map(spans) == [
    "aaa 0-3000", "b impossible", "c impossible", "ddd 7000-10000", "e impossible", "f impossible",
  ]
}

test "overlaps that cross at only one end are reported" {
  expect read("A: [a \{b] c}\nB: \{d [e] f}").flat_map(reports)
    == ["2:4 crossed_overlap(1:7)", "2:7 crossed_overlap(1:4)"]
  expect read("A: [a \{b] c}\nB: [d \{e} f]").flat_map(reports)
    == ["2:4 crossed_overlap(1:4)", "2:7 crossed_overlap(1:7)"]
}
