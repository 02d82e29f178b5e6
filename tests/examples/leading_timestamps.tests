// When a timestamp at the start of a line closes the stretch.

import /overlap { Reader }
import /src/samples { survey }
import /tests/answers { outline, read, spans, time_of, turns }

test "a stray bracket doesn't pair past the timestamp that leads the next line" {
  (second, third) = each(
    ("<0:20> B: wah w [fin]", "<0:22> A: [f rbat]"),
    ("B: <0:20> wah w [fin]", "A: <0:22> [f rbat]"),
  )

  top = "<0:10> A: mshit [l ssou9]\n{second}"
  text = "{top}\n{third}\n<0:25>"
  expect read(text).map(outline) == ["10-20, 1:17 unpaired_bracket", "20-25, 2:17 with 3:11"]
  expect read(text).flat_map(spans) == [
    "mshit 10000-14545", "l 14545-15454", "ssou9 15454-20000", "wah 20000-21500", "w 21500-22000",
    "fin 22000-25000", "f 22000-22600", "rbat 22600-25000",
  ]

  var reader = Reader(survey())
  expect reader.push(top).is_empty()
  expect reader.push("\n").map(turns) == [["A1 mshit l ssou9"]]
}

test "a leading timestamp closes the stretch unless its line begins inside an overlap" {
  line = each("<0:12> B: \{ah} [fin]", "<0:12> B: =ah [fin]", "B: = <0:12> ah [fin]")
  stretches = read("<0:10> A: mshit [l ssou9]\n{line}")
  expect outline(stretches[0]).starts_with("10-12, 1:17 unpaired")
}

test "a line begins inside an overlap if any bracket before its first letter answers one" {
  text = "<0:10> A: mshit [l ssou9]\n<0:12> B: \{[ah]}\nC: \{fin}\n<0:15>"
  expect read(text).map(outline) == ["10-15, 1:17 with 2:12, 2:11 with 3:4"]
  expect read(text).flat_map(spans).has("ah 12000-15000")
}

test "a line begins inside an overlap if it resumes a turn that has a bracket open" {
  text = "<0:10> A: mshit [l ssou9=\nB: [ah wakha]\n<0:12> A: =dyal rbat]\n<0:15>"
  expect read(text).map(outline) == ["10-15, 1:17 with 2:4"]
  expect read(text).map(turns) == [["A1 mshit l ssou9 dyal rbat", "B2 ah wakha"]]

  dyal = time_of(read(text)[0], "dyal")
  expect (dyal.earliest, dyal.latest) == (12_000, 15_000)
}

test "a timestamp after a letter or a bracket doesn't lead its line" {
  top = "<0:10> A: mshit [l ssou9]"
  expect read("{top}\nB: wah <0:12> [fin]\n<0:15>").map(outline) == ["10-15, 1:17 with 2:15"]
  expect read("{top}\nB: ] <0:12> wah [fin]\n<0:15>").map(outline)
    == ["10-15, 1:17 with 2:17, 2:4 unopened_bracket"]
}

test "a timestamp doesn't lead a line that has no name" {
  top = "<0:10> A: mshit [l ssou9]"
  expect read("{top}\n  <0:12> wah\nB: [fin]\n<0:15>").map(outline) == ["10-15, 1:17 with 3:4"]
  expect read("{top}\n<0:12> wah [fin]\n<0:15>").map(outline)
    == ["10-15, 1:17 with 2:12, 2:1 no_speaker"]
}
