// Whose a line is, with and without a list of speakers.

import /tests/answers { read, reports, turns, with_speakers }

const listed: List<Text> = ["Amina", "3ziz", "Si Mo"]

const mistyped = "Amina: salam\namina: wah\n<0;05> 3ziz: ah\nw gal: safi"

test "each speaker gets a timeline of their own turns" {
  expect read("A: salam 3likom\r\nB: w 3likom\r\n\r\n   ssalam\r\nA: labas?").map(turns)
    == [["A1 salam 3likom", "A5 labas?", "B2 w 3likom ssalam"]]
}

test "a name is still known after its stretch has closed" {
  text = "A: wah\n<0:05>\nB: la\n{each("A:safi", "  A: safi")}"
  expect read(text).map(turns) == [["A1 wah"], ["B3 la", "A4 safi"]]
}

test "words with no speaker are kept, and given to nobody" {
  text = "  wah\nA: la\nsafi"
  expect read(text).map(turns) == [["?1 wah", "?3 safi", "A2 la"]]
  expect read(text).flat_map(reports) == ["1:1 no_speaker", "3:1 no_speaker"]
}

test "a paragraph with a speaker mark in it isn't taken for a name" {
  paragraph = "{"wah ".repeat(500)}gal: safi"
  expect read(paragraph).flat_map(reports) == ["1:1 no_speaker"]
  expect read(paragraph).map(turns) == [["?1 {paragraph}"]]
}

test "a listed name is known from the first line on" {
  speakers = each(listed, listed.reversed(), listed + listed)
  [stretch] = read(" 3ziz: salam\nAmina: labas\n  w gal: safi", with_speakers(speakers)) else never
  expect turns(stretch) == ["3ziz1 salam", "Amina2 labas w gal: safi"]
  expect stretch.timelines.size == 2 and stretch.warnings.is_empty()
  expect read("3ziz:salam", with_speakers(speakers)).map(turns) == [["3ziz1 salam"]]
}

test "text that isn't on the list is kept as speech, and reported at the margin" {
  [stretch] = read(mistyped, with_speakers(listed)) else never
  expect turns(stretch) == ["Amina1 salam", "?2 amina: wah", "?3 <0;05> 3ziz: ah", "?4 w gal: safi"]
  expect reports(stretch)
    == ["2:1 no_speaker", "3:1 bad_timestamp", "3:1 no_speaker", "4:1 no_speaker"]
}

test "an indented line goes on from the one above, unless a listed name and a space begin it" {
  speech = each("amina: wah", "Amina:wah")
  [stretch] = read("3ziz: salam\n {speech}", with_speakers(listed)) else never
  expect turns(stretch) == ["3ziz1 salam {speech}"] and stretch.warnings.is_empty()
}

test "with no list, or an empty one, names are guessed" {
  [stretch] = read(mistyped) else never
  expect turns(stretch) == ["Amina1 salam", "amina2 wah", "?3 <0;05> 3ziz: ah", "w gal4 safi"]
  expect reports(stretch) == ["3:1 bad_timestamp", "3:1 no_speaker"]
  expect read(mistyped, with_speakers([])) == [stretch]
}

test "a line break that isn't LF is white space, so the next words go to the speaker before" {
  [stretch] = read("A: salam{each("\u{2028}", "\u{b}", "\r")}B: labas") else never
  expect turns(stretch) == ["A1 salam B: labas"] and stretch.warnings.is_empty()
}
