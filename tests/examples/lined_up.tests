// Transcripts that show who overlaps whom by typing one bracket under another.

import /tests/answers { lined_up, outline, read, time_of, turns, word_in, words }

test "brackets that are lined up make one overlap of three voices" {
  text = """
    <0:10>
    A: mshit [l ssou9]
    B:       [ah]
    C:       [fin]
    A: f rbat [7da ddar]
    B:        [ah wakha]
    <0:20>
    """
  [stretch] = read(text, lined_up()) else never
  expect outline(stretch) == "10-20, 2:10 with 3:10 with 4:10, 5:11 with 6:11"
  expect stretch.overlaps[0].sides().map(side => side.speaker) == ["A", "B", "C"]
  for word in ["l", "ssou9", "ah", "fin"] { expect word_in(stretch, word).overlaps == [0] }

  start = time_of(stretch, "l").start
  end = time_of(stretch, "ssou9").end
  for word in ["ah", "fin"] {
    expect time_of(stretch, word).start == start and time_of(stretch, word).end == end
  }

  expect end <= time_of(stretch, "f").start
  expect read(text).map(outline) == ["10-20, 2:10 with 3:10, 4:10 with 5:11, 6:11 unpaired_bracket"]
}

test "a bracket joins only the one that it's under, and none if it's a space off" {
  text = """
    A: mshit [l ssou9] w [shrit]
    B:                   [ah]
    C:                    [fin]
    """
  expect read(text, lined_up()).map(outline)
    == ["?-?, 1:22 with 2:22, 1:10 unpaired_bracket, 3:23 unpaired_bracket"]
}

test "a bracket doesn't join by chance, or with its own speaker or another kind" {
  text = """
    A: mshit [l ssou9]
    B:       [ah]
    C: w ana [l dar]
    A:       [fin]
    B:       [wakha]
    A:       [safi]
    C:       \{ah}
    """
  joined = "1:10 with 2:10, 3:10 with 4:10 with 5:10"
  expect read(text, lined_up()).map(outline)
    == ["?-?, {joined}, 6:10 unpaired_bracket, 7:10 unpaired_bracket"]
}

test "brackets are lined up by their width, and their places still count characters" {
  word = "\u{634}\u{652}\u{646}\u{64f}\u{648}"
  text = "A: {word} w [hada]\n\u{200f}B:       [ah]\nC:\t [fin]"
  [stretch] = read(text, lined_up()) else never
  expect outline(stretch) == "?-?, 1:12 with 2:11 with 3:5" and words(stretch)[0].text == word
}

test "a leading timestamp closes the stretch unless a bracket joins before the first letter" {
  speakers: List<Text> = each([], ["A", "B", "C", "D"])
  text = """
    <0:10> A: mshit [l ssou9]
    <0:12> B:       [ah]
    <0:12> C:       [fin]
    <0:15> D:         [safi]
    """
  var reader = lined_up(speakers)
  expect reader.push(text).is_empty()

  [first] = reader.push("\n") else never
  expect outline(first) == "10-15, 1:17 with 2:17 with 3:17"
  for word in ["ah", "fin"] {
    expect time_of(first, word).start == 12_000 and time_of(first, word).end == 15_000
  }

  expect reader.push("<0:18>").is_empty()
  [second] = reader.finish() else never
  expect outline(second) == "15-18, 4:19 unpaired_bracket" and turns(second) == ["D4 safi"]
}

test "the sides that are closed end together, even if the first never is" {
  text = """
    <0:10>
    A: mshit [l ssou9
    B:       [ah] <0:14> wakha
    C:       [fin mshiti] nta
    <0:20>
    """
  [stretch] = read(text, lined_up()) else never
  expect outline(stretch) == "10-20, 2:10 with 3:10 with 4:10, 2:10 unclosed_bracket"
  for word in ["ah", "fin"] {
    expect time_of(stretch, word).start == time_of(stretch, "l").start
  }

  for word in ["ah", "mshiti"] { expect time_of(stretch, word).end == 14_000 }
  for word in ["wakha", "nta"] {
    expect time_of(stretch, word).start == 14_000 and time_of(stretch, word).end == 20_000
  }

  expect time_of(stretch, "ssou9").earliest == 10_000 and time_of(stretch, "ssou9").latest == 20_000
}

test "each side of a crossed overlap but the first is reported, and names the first" {
  text = """
    <0:10>
    A: [salam] w [labas]
    B:           [ah]
       [wakha]
    C: [safi]
    <0:20>
    """
  [stretch] = read(text, lined_up()) else never
  joined = "2:4 with 4:4 with 5:4, 2:14 with 3:14"
  warnings = "3:14 crossed_overlap(2:14), 4:4 crossed_overlap(2:4), 5:4 crossed_overlap(2:4)"
  expect outline(stretch) == "10-20, {joined}, {warnings}"
  expect words(stretch).size == 6 and words(stretch).all(word => word.timing is :impossible)
}

test "an overlap of three voices may go on in a resumed turn" {
  text = """
    <0:10>
    A: mshit [l ssou9=
    B:       [ah]
    C:       [fin]
    <0:12> A: =dyal rbat]
    <0:15>
    """
  [stretch] = read(text, lined_up()) else never
  expect outline(stretch) == "10-15, 2:10 with 3:10 with 4:10"
  expect turns(stretch) == ["A2 mshit l ssou9 dyal rbat", "B3 ah", "C4 fin"]
  expect time_of(stretch, "dyal").earliest == 12_000 and time_of(stretch, "dyal").latest == 15_000
  for word in ["ah", "fin", "rbat"] { expect time_of(stretch, word).end == 15_000 }
}

test "speech before a bracket is only chance if there are two sides, and no bracket before it" {
  top = "A: [a] w [b]"
  expect read("{top}\nB: wakha [c]", lined_up()).map(outline)
    == ["?-?, 1:10 with 2:10, 1:4 unpaired_bracket"]
  expect read("{top}\nB: [c]   [d]\nC: [e] w [f]", lined_up()).map(outline)
    == ["?-?, 1:4 with 2:4 with 3:4, 1:10 with 2:10 with 3:10"]
}
