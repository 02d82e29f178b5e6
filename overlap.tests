import ./src/samples { survey }
import ./tests/answers {
  lined_up, outline, overlaps, read, reports, spans, time_of, turns, with_step, word_in, words,
}

test "a stretch is released when the line with its timestamp ends" {
  var reader = Reader(survey())
  expect reader.push("<0:01>\nA: wa7ed\n<0:02>").is_empty()

  released = reader.push("\nA: jouj <0:03> tlata\n")
  expect released.map(turns) == [["A2 wa7ed"], ["A4 jouj"]]
  expect released.map(stretch => (stretch.start, stretch.end)) == [(1000, 2000), (2000, 3000)]
  expect reader.finish().map(turns) == [["A4 tlata"]]
}

test "an empty transcript has no stretches" {
  expect read(each("", "\n\n", "<0:01>\n<0:02>")).is_empty()
}

test "turns follow one another, and share the time by their letters" {
  expect read("<0:10>\nA: wa=\nB: شنو\nA: =salam\n<0:20>").flat_map(spans)
    == ["wa 10000-12000", "salam 15000-20000", "شنو 12000-15000"]
}

test "words beyond the first or the last timestamp get a bound, and no estimate" {
  expect read("A: wah <0:05> la").flat_map(spans) == ["wah before(5000)", "la after(5000)"]
  expect read("A: wah").flat_map(spans) == ["wah unknown"]
}

test "equal timestamps are taken to be rounded, and aren't reported" {
  text = "<0:05> A: wah <0:05>"
  expect read(text).flat_map(spans) == ["wah 5000-5000"] and read(text).flat_map(reports).is_empty()
}

test "a mistyped timestamp spoils only the stretches beside it" {
  text = "<0:01>\nA: wa7ed\n<20:00>\nA: jouj\n<0:03>\nA: tlata\n<0:04>"
  expect read(text).flat_map(spans) == ["wa7ed 1000-1200000", "jouj impossible", "tlata 3000-4000"]
  expect read(text).flat_map(reports) == ["5:1 time_runs_backward(3:1)"]
}

test "timestamps that run backward are reported even with no words between them" {
  expect read("<0:09>\n<0:08>").flat_map(reports) == ["2:1 time_runs_backward(1:1)"]
}

test "overlapping words begin and end together" {
  text = "<0:00>\nA: sa[lam] 3li\nB: [la]\nA: ah\n<0:10>"
  expect read(text).flat_map(overlaps) == ["lam|la"] and read(text).flat_map(reports).is_empty()
  expect read(text).flat_map(spans)
    == ["sa 0-2000", "lam 2000-5000", "3li 5000-8000", "ah 8000-10000", "la 2000-5000"]
}

test "one turn may be overlapped by several others" {
  text = "A: [a] b\n  [c] [d]\nB: [e] [f]\nC: [g] [h]\nB: [i]"
  expect read(text).flat_map(overlaps) == ["a|e", "c|f", "d|g", "i|h"]
    and read(text).flat_map(reports).is_empty()
}

test "a second kind of bracket brings in a third voice" {
  text = "A: [\{a}]\nB: [b]\nC: \{c}"
  expect read(text).flat_map(overlaps) == ["a|b", "a|c"] and read(text).flat_map(reports).is_empty()
}

test "three voices begin and end together, in whichever order their brackets are typed" {
  line = "A: {each("[\{", "\{[")}a{each("}]", "]}")}"
  expect read("<0:00>\n{line}\nB: [b]\nC: c <0:03> \{d} <0:05> e\n<0:10>").flat_map(spans)
    == ["a 3000-5000", "b 3000-5000", "c 0-3000", "d 3000-5000", "e 5000-10000"]
}

test "overlaps that begin together for one speaker, and apart for the other, are reported" {
  expect read("A: \{[a}]\nB: [b \{c}]").flat_map(reports)
    == ["2:4 crossed_overlap(1:5)", "2:7 crossed_overlap(1:4)"]
  expect read("A: [\{a}]\nB: [b \{c}]").flat_map(reports)
    == ["2:4 crossed_overlap(1:4)", "2:7 crossed_overlap(1:5)"]
}

test "a word's overlaps are in order, however its brackets were opened" {
  found = read("A: [a] \{b}\nB: \{[c]}").flat_map(words)
  expect found.map(word => word.overlaps) == [[0], [1], [0, 1]]
}

test "an overlap may go on in a resumed turn" {
  text = "A: [a=\nB: [b c]\nA: =d] e"
  expect read(text).flat_map(overlaps) == ["a|d|b|c"] and read(text).flat_map(reports).is_empty()
}

test "a stray bracket is reported at its own line, and takes no later one's partner" {
  text = "A: [a]\nB: b\nB: [c]\nA: [d]\nA: e]"
  expect read(text).flat_map(overlaps) == ["d|c"]
  expect read(text).flat_map(reports) == ["1:4 unpaired_bracket", "5:5 unopened_bracket"]
}

test "a forgotten closing bracket doesn't cost its partner the overlap" {
  text = "A: [a [b]\nB: [c] [d]"
  expect read(text).flat_map(overlaps) == ["a|c", "b|d"]
    and read(text).flat_map(reports) == ["1:4 unclosed_bracket"]
}

test "brackets are never paired across a closed stretch" {
  expect read("A: [a]\n<0:05>\nB: [b]").flat_map(overlaps).is_empty()
  expect read("A: [a]\n<0:05>\nB: [b]").flat_map(reports)
    == ["1:4 unpaired_bracket", "3:4 unpaired_bracket"]
  expect read("A: [a\n<0:05>\n  b]").flat_map(reports)
    == ["1:4 unclosed_bracket", "1:4 unpaired_bracket", "3:4 unopened_bracket"]
}

test "a timestamp amid an overlap times both speakers, and leaves the stretch open" {
  text = "<0:00> A: wa7ed [jouj] tlata\n<0:03> B: [ah] <0:04>\n<0:09> A: safi"
  expect read(text).map(stretch => (stretch.start, stretch.end)) == [(0, 9000), (9000, none)]
  expect read(text).flat_map(spans)
    == ["wa7ed 0-3000", "jouj 3000-4000", "tlata 4000-9000", "ah 3000-4000", "safi after(9000)"]
  expect read(text).flat_map(reports).is_empty()
}

test "timestamps that contradict each other through an overlap are reported" {
  text = "<0:00>\nA: [a] b <0:03> c\nB: d <0:05> e [f]\n<0:09>"
  expect read(text).flat_map(reports) == ["2:10 time_runs_backward(3:6)"]
  expect read(text).flat_map(spans)
    == ["a impossible", "b impossible", "c 5000-9000", "d 0-3000", "e impossible", "f impossible"]
}

test "overlaps that cross are reported, and the words around them keep their times" {
  text = "<0:00>\nA: aaa [b] \{c} ddd\nB: \{e} [f]\n<0:10>"
  expect read(text).flat_map(reports) == ["3:4 crossed_overlap(2:12)", "3:8 crossed_overlap(2:8)"]
  expect read(text).flat_map(spans) == [
    "aaa 0-3000", "b impossible", "c impossible", "ddd 7000-10000", "e impossible", "f impossible",
  ]
}

test "overlaps that cross at only one end are reported" {
  expect read("A: [a \{b] c}\nB: \{d [e] f}").flat_map(reports)
    == ["2:4 crossed_overlap(1:7)", "2:7 crossed_overlap(1:4)"]
  expect read("A: [a \{b] c}\nB: [d \{e} f]").flat_map(reports)
    == ["2:4 crossed_overlap(1:4)", "2:7 crossed_overlap(1:7)"]
}

test "empty brackets come back as an overlap if they pair, and are reported if they don't" {
  released = read("<0:01>\nA: []\nB: []\n<0:02>")
  expect released.map(stretch => (stretch.start, stretch.end)) == [(1000, 2000)]
  expect released[0].overlaps.map(each => (each.first.speaker, each.second.speaker)) == [("A", "B")]
  expect read("A: []").flat_map(reports) == ["1:4 unpaired_bracket"]
}

test "each warning says where it is and what's wrong" {
  text = "wah <1:2>\nA: =la] [safi=\n<0:09>\nB: [a] \{b}\nC: \{c} [d]\n<0:08>"
  expect read(text).flat_map(stretch => stretch.warnings.map(warning => "{warning}")) == [
    "1:1: this line has no speaker",
    "1:5: this looks like a timestamp, but can't be read as one",
    "2:4: this speaker has no broken turn to resume",
    "2:7: this bracket was never opened",
    "2:9: this bracket is never closed",
    "2:9: no other speaker has a bracket to go with this one",
    "5:4: this overlap with 4:8 crosses another one",
    "5:8: this overlap with 4:4 crosses another one",
    "6:1: this time is earlier than the one at 3:1, which it has to follow",
    "2:14: this turn breaks off, and is never resumed",
  ]
}

test "a stray bracket doesn't pair past the timestamp that leads the next line" {
  (second, third) = each(
    ("<0:20> B: wah w [fin]", "<0:22> A: [f rbat]"),
    ("B: <0:20> wah w [fin]", "A: <0:22> [f rbat]"),
  )

  top = "<0:10> A: mshit [l ssou9]\n{second}"
  text = "{top}\n{third}\n<0:25>"
  expect read(text).map(outline) == ["10-20, 1:17 unpaired_bracket", "20-25, 2:17 with 3:11"]
  expect read(text).flat_map(spans) == [
    "mshit 10000-14545", "l 14545-15454", "ssou9 15454-20000", "wah 20000-21500", "w 21500-22000",
    "fin 22000-25000", "f 22000-22600", "rbat 22600-25000",
  ]

  var reader = Reader(survey())
  expect reader.push(top).is_empty()
  expect reader.push("\n").map(turns) == [["A1 mshit l ssou9"]]
}

test "a leading timestamp closes the stretch unless its line begins inside an overlap" {
  line = each("<0:12> B: \{ah} [fin]", "<0:12> B: =ah [fin]", "B: = <0:12> ah [fin]")
  stretches = read("<0:10> A: mshit [l ssou9]\n{line}")
  expect outline(stretches[0]).starts_with("10-12, 1:17 unpaired")
}

test "a line begins inside an overlap if any bracket before its first letter answers one" {
  text = "<0:10> A: mshit [l ssou9]\n<0:12> B: \{[ah]}\nC: \{fin}\n<0:15>"
  expect read(text).map(outline) == ["10-15, 1:17 with 2:12, 2:11 with 3:4"]
  expect read(text).flat_map(spans).has("ah 12000-15000")
}

test "a line begins inside an overlap if it resumes a turn that has a bracket open" {
  text = "<0:10> A: mshit [l ssou9=\nB: [ah wakha]\n<0:12> A: =dyal rbat]\n<0:15>"
  expect read(text).map(outline) == ["10-15, 1:17 with 2:4"]
  expect read(text).map(turns) == [["A1 mshit l ssou9 dyal rbat", "B2 ah wakha"]]

  dyal = time_of(read(text)[0], "dyal")
  expect (dyal.earliest, dyal.latest) == (12_000, 15_000)
}

test "a timestamp after a letter or a bracket doesn't lead its line" {
  top = "<0:10> A: mshit [l ssou9]"
  expect read("{top}\nB: wah <0:12> [fin]\n<0:15>").map(outline) == ["10-15, 1:17 with 2:15"]
  expect read("{top}\nB: ] <0:12> wah [fin]\n<0:15>").map(outline)
    == ["10-15, 1:17 with 2:17, 2:4 unopened_bracket"]
}

test "a timestamp doesn't lead a line that has no name" {
  top = "<0:10> A: mshit [l ssou9]"
  expect read("{top}\n  <0:12> wah\nB: [fin]\n<0:15>").map(outline) == ["10-15, 1:17 with 3:4"]
  expect read("{top}\n<0:12> wah [fin]\n<0:15>").map(outline)
    == ["10-15, 1:17 with 2:12, 2:1 no_speaker"]
}

test "a list is refused for its first name that could never be read" {
  expect Reader.with_speakers(survey(), ["Amina", "3ziz:", "[B]"]) fails BadName { name: "3ziz:" }
  expect "{BadName { name: "3ziz:" }}" == "\"3ziz:\" could never be read as a speaker's name"

  bad = each(
    "",
    "Amina ",
    "=A",
    "a".repeat(201),
    "[B]",
    "A=",
    "\u{200f}A",
    "A\nB",
    "A <1.5>",
    "<1.2.3",
    "< 0;1",
  )
  expect Reader.with_speakers(survey(), ["Amina", bad]) fails BadName { name } and name == bad
}

test "a list may repeat a name, and have any that a line could begin with" {
  _ = Reader.with_speakers(survey(), ["Amina", "Amina"])
  _ = Reader.with_speakers(survey(), ["ش".repeat(200), "Si \u{200f}Mo", "l=7aj", "<3"])
}

test "a bad notation is refused before its list is looked at" {
  notation = Notation { ..survey(), speaker_end: "" }
  expect Reader.with_speakers(notation, ["Amina"]) fails BadNotation.empty_mark
}

test "brackets that are lined up make one overlap of three voices" {
  text = """
    <0:10>
    A: mshit [l ssou9]
    B:       [ah]
    C:       [fin]
    A: f rbat [7da ddar]
    B:        [ah wakha]
    <0:20>
    """
  [stretch] = read(text, lined_up()) else never
  expect outline(stretch) == "10-20, 2:10 with 3:10 with 4:10, 5:11 with 6:11"
  expect stretch.overlaps[0].sides().map(side => side.speaker) == ["A", "B", "C"]
  for word in ["l", "ssou9", "ah", "fin"] { expect word_in(stretch, word).overlaps == [0] }

  start = time_of(stretch, "l").start
  end = time_of(stretch, "ssou9").end
  for word in ["ah", "fin"] {
    expect time_of(stretch, word).start == start and time_of(stretch, word).end == end
  }

  expect end <= time_of(stretch, "f").start
  expect read(text).map(outline) == ["10-20, 2:10 with 3:10, 4:10 with 5:11, 6:11 unpaired_bracket"]
}

test "a bracket joins only the one that it's under, and none if it's a space off" {
  text = """
    A: mshit [l ssou9] w [shrit]
    B:                   [ah]
    C:                    [fin]
    """
  expect read(text, lined_up()).map(outline)
    == ["?-?, 1:22 with 2:22, 1:10 unpaired_bracket, 3:23 unpaired_bracket"]
}

test "a bracket doesn't join by chance, or with its own speaker or another kind" {
  text = """
    A: mshit [l ssou9]
    B:       [ah]
    C: w ana [l dar]
    A:       [fin]
    B:       [wakha]
    A:       [safi]
    C:       \{ah}
    """
  joined = "1:10 with 2:10, 3:10 with 4:10 with 5:10"
  expect read(text, lined_up()).map(outline)
    == ["?-?, {joined}, 6:10 unpaired_bracket, 7:10 unpaired_bracket"]
}

test "brackets are lined up by their width, and their places still count characters" {
  word = "\u{634}\u{652}\u{646}\u{64f}\u{648}"
  text = "A: {word} w [hada]\n\u{200f}B:       [ah]\nC:\t [fin]"
  [stretch] = read(text, lined_up()) else never
  expect outline(stretch) == "?-?, 1:12 with 2:11 with 3:5" and words(stretch)[0].text == word
}

test "a leading timestamp closes the stretch unless a bracket joins before the first letter" {
  speakers: List<Text> = each([], ["A", "B", "C", "D"])
  text = """
    <0:10> A: mshit [l ssou9]
    <0:12> B:       [ah]
    <0:12> C:       [fin]
    <0:15> D:         [safi]
    """
  var reader = lined_up(speakers)
  expect reader.push(text).is_empty()

  [first] = reader.push("\n") else never
  expect outline(first) == "10-15, 1:17 with 2:17 with 3:17"
  for word in ["ah", "fin"] {
    expect time_of(first, word).start == 12_000 and time_of(first, word).end == 15_000
  }

  expect reader.push("<0:18>").is_empty()
  [second] = reader.finish() else never
  expect outline(second) == "15-18, 4:19 unpaired_bracket" and turns(second) == ["D4 safi"]
}

test "the sides that are closed end together, even if the first never is" {
  text = """
    <0:10>
    A: mshit [l ssou9
    B:       [ah] <0:14> wakha
    C:       [fin mshiti] nta
    <0:20>
    """
  [stretch] = read(text, lined_up()) else never
  expect outline(stretch) == "10-20, 2:10 with 3:10 with 4:10, 2:10 unclosed_bracket"
  for word in ["ah", "fin"] {
    expect time_of(stretch, word).start == time_of(stretch, "l").start
  }

  for word in ["ah", "mshiti"] { expect time_of(stretch, word).end == 14_000 }
  for word in ["wakha", "nta"] {
    expect time_of(stretch, word).start == 14_000 and time_of(stretch, word).end == 20_000
  }

  expect time_of(stretch, "ssou9").earliest == 10_000 and time_of(stretch, "ssou9").latest == 20_000
}

test "each side of a crossed overlap but the first is reported, and names the first" {
  text = """
    <0:10>
    A: [salam] w [labas]
    B:           [ah]
       [wakha]
    C: [safi]
    <0:20>
    """
  [stretch] = read(text, lined_up()) else never
  joined = "2:4 with 4:4 with 5:4, 2:14 with 3:14"
  warnings = "3:14 crossed_overlap(2:14), 4:4 crossed_overlap(2:4), 5:4 crossed_overlap(2:4)"
  expect outline(stretch) == "10-20, {joined}, {warnings}"
  expect words(stretch).size == 6 and words(stretch).all(word => word.timing is :impossible)
}

test "an overlap of three voices may go on in a resumed turn" {
  text = """
    <0:10>
    A: mshit [l ssou9=
    B:       [ah]
    C:       [fin]
    <0:12> A: =dyal rbat]
    <0:15>
    """
  [stretch] = read(text, lined_up()) else never
  expect outline(stretch) == "10-15, 2:10 with 3:10 with 4:10"
  expect turns(stretch) == ["A2 mshit l ssou9 dyal rbat", "B3 ah", "C4 fin"]
  expect time_of(stretch, "dyal").earliest == 12_000 and time_of(stretch, "dyal").latest == 15_000
  for word in ["ah", "fin", "rbat"] { expect time_of(stretch, word).end == 15_000 }
}

test "speech before a bracket is only chance if there are two sides, and no bracket before it" {
  top = "A: [a] w [b]"
  expect read("{top}\nB: wakha [c]", lined_up()).map(outline)
    == ["?-?, 1:10 with 2:10, 1:4 unpaired_bracket"]
  expect read("{top}\nB: [c]   [d]\nC: [e] w [f]", lined_up()).map(outline)
    == ["?-?, 1:4 with 2:4 with 3:4, 1:10 with 2:10 with 3:10"]
}

test "a lined-up reader refuses the same notations and lists" {
  expect Reader.lined_up(survey(), ["Amina", "3ziz:"]) fails BadName { name: "3ziz:" }
  expect Reader.lined_up(Notation { ..survey(), speaker_end: "" }, []) fails BadNotation.empty_mark
}

const three_words = "<0:10>\nA: mshit l ssou9\n<0:12>"

test "a step moves estimates to its nearest multiples, and leaves their bounds" {
  [stretch] = read(three_words, with_step(40)) else never
  expect spans(stretch) == ["mshit 10000-10920", "l 10920-11080", "ssou9 11080-12000"]
  for word in ["mshit", "l", "ssou9"] {
    expect time_of(stretch, word).earliest == 10_000 and time_of(stretch, word).latest == 12_000
  }
}

test "a step of 1 is the same as none" {
  expect read(three_words).flat_map(spans)
    == ["mshit 10000-10909", "l 10909-11090", "ssou9 11090-12000"]
  expect read(three_words, with_step(1)) == read(three_words)
}

test "a word that a step leaves no time for still comes back, with no warning" {
  [stretch] = read(three_words, with_step(1000)) else never
  expect spans(stretch) == ["mshit 10000-11000", "l 11000-11000", "ssou9 11000-12000"]
  expect stretch.warnings.is_empty()
}

test "a time that's halfway between two multiples goes to the later one" {
  text = "<0:10>\nA: ah\nB: la\n<0:15>"
  expect read(text).flat_map(spans) == ["ah 10000-12500", "la 12500-15000"]
  expect read(text, with_step(1000)).flat_map(spans) == ["ah 10000-13000", "la 13000-15000"]
}

test "a step works in a lined-up transcript, with or without a list" {
  speakers: List<Text> = each([], ["A", "B", "C"])
  text = """
    <0:10>
    A: mshit [l ssou9]
    B:       [ah]
    C:       [fin]
    A: f rbat [7da ddar]
    B:        [ah wakha]
    <0:20>
    """
  [stretch] = read(text, lined_up(speakers).with_step(100)) else never
  expect outline(stretch) == "10-20, 2:10 with 3:10 with 4:10, 5:11 with 6:11"
  expect spans(stretch) == [
    "mshit 10000-12200",
    "l 12200-12600",
    "ssou9 12600-14800",
    "f 14800-15200",
    "rbat 15200-17000",
    "7da 17000-18300",
    "ddar 18300-20000",
    "ah 12200-14800",
    "ah 17000-17800",
    "wakha 17800-20000",
    "fin 12200-14800",
  ]
}

test "a step gives no estimate to a word that has none" {
  text = "A: salam\n<0:10>\nB: labas\n<0:05>\nA: safi"
  stretches = read(text, with_step(500))
  expect stretches.flat_map(spans)
    == ["salam before(10000)", "labas impossible", "safi after(5000)"]
  expect stretches.map(outline) == ["?-10", "10-5, 4:1 time_runs_backward(2:1)", "5-?"]
  expect stretches == read(text)
}

test "a step below 1 is refused" {
  bad = each(0, -40, Int.min_value())
  expect Reader(survey()).with_step(bad) fails BadStep { step } and step == bad
}

test "multiples are counted from 0:00, and no time is moved past a timestamp" {
  [stretch] = read("<0:10.010> A: mshit l ssou9 <0:12.030>", with_step(40)) else never
  expect spans(stretch) == ["mshit 10040-10920", "l 10920-11120", "ssou9 11120-12000"]
  expect (stretch.start, stretch.end) == (10_010, 12_030)
  expect time_of(stretch, "l").earliest == 10_010 and time_of(stretch, "l").latest == 12_030
}

test "words keep their times if there's no multiple between their timestamps" {
  text = each("<0:10.1> A: wa7ed jouj <0:10.9>", "<0:10.5> A: wah <0:10.5>")
  expect read(text, with_step(each(1000, Int.max_value()))) == read(text)
}

test "an overlap's sides begin together when one has a timestamp before the nearest multiple" {
  text = "<0:10>\nA: wakha [l <0:11.9> ssou9]\nB: [ah]\n<0:15>"
  expect read(text).flat_map(spans)
    == ["wakha 10000-11583", "l 11583-11900", "ssou9 11900-15000", "ah 11583-15000"]
  expect read(text, with_step(1000)).flat_map(spans)
    == ["wakha 10000-11000", "l 11000-11000", "ssou9 12000-15000", "ah 11000-15000"]
}

test "an overlap's sides end together when one has a timestamp after the nearest multiple" {
  text = "<0:10>\nA: [ah <0:11.1> l]\nB: [fin] mshiti lbare7\n<0:13>"
  expect read(text).flat_map(spans).has("fin 10000-11246")
  expect read(text, with_step(1000)).flat_map(spans) == [
    "ah 10000-11000",
    "l 12000-12000",
    "fin 10000-12000",
    "mshiti 12000-12000",
    "lbare7 12000-13000",
  ]
}

test "a step that's given late applies to the stretches that are yet to be released" {
  var reader = Reader(survey())
  expect reader.push("<0:10>\nA: ah\n").is_empty()
  expect read("B: la\n<0:15>", reader.with_step(1000)).flat_map(spans)
    == ["ah 10000-13000", "la 13000-15000"]
}

test "a timestamp between two closing brackets times both" {
  below = "B: [ah wakha] <0:09>\nC: \{fin}\n<0:10>"
  [stretch] = read("<0:00>\nA: [mshit \{l ssou9} <0:05>]\n{below}") else never
  expect reports(stretch) == ["2:21 time_runs_backward(3:15)"]
  for word in ["ssou9", "wakha", "fin"] { expect time_of(stretch, word).end == 5000 }
  expect spans(stretch) == read("<0:00>\nA: [mshit \{l ssou9}] <0:05>\n{below}").flat_map(spans)
}

test "a timestamp between two opening brackets times both" {
  below = "B: [b]\nC: mshit l ssou9 \{c}\n<0:10>"
  [stretch] = read("<0:00>\nA: x [<0:02>\{a}]\n{below}") else never
  expect stretch.warnings.is_empty()
  for word in ["a", "b", "c"] { expect spans(stretch).has("{word} 2000-10000") }
  for word in ["x", "ssou9"] { expect time_of(stretch, word).end == 2000 }
  expect spans(stretch) == read("<0:00>\nA: x [\{<0:02>a}]\n{below}").flat_map(spans)
}

test "closing brackets that each have a timestamp keep their own" {
  text = "<0:00>\nA: [mshit \{l ssou9} <0:05>] <0:09>\nB: [ah wakha]\nC: \{fin}\n<0:10>"
  [stretch] = read(text) else never
  expect stretch.warnings.is_empty()
  expect ["ssou9", "fin", "wakha"].map(word => time_of(stretch, word).end) == [5000, 5000, 9000]
}

test "a mark that has the same time as a word's start doesn't keep that from a multiple" {
  text = "<0:10>\nA: [wah]\nB: [<0:10.1> <0:10.2> ah <0:10.3> la]\n<0:15>"
  expect read(text).flat_map(spans) == ["wah 10100-15000", "ah 10200-10300", "la 10300-15000"]
  expect read(text, with_step(1000)).flat_map(spans)
    == ["wah 11000-15000", "ah 10200-10300", "la 11000-15000"]
}

test "a timestamp that runs backward only takes the times of words whose bounds it crosses" {
  top = "<0:10>\nA: mshit [l ssou9] <0:25>\nB:       [ah]"
  [stretch] = read("{top}\n<0:12>") else never
  expect reports(stretch) == ["4:1 time_runs_backward(2:20)"]
  for word in ["mshit", "l", "ssou9", "ah"] { expect time_of(stretch, word).latest == 12_000 }
  expect read("{top}\n<0:02>").flat_map(words).map(word => word.timing is :impossible)
    == [true, true, true, true]
}

test "a step may part words that end together in different stretches" {
  expect read("<0:10> A: a <0:12.010> b <0:12.010>", with_step(40)).flat_map(spans)
    == ["a 10000-12000", "b 12010-12010"]
}
