// What timestamps say about the words and the brackets around them.

import /tests/answers { overlaps, read, reports, spans, time_of, word_in, words }

test "turns follow one another, and share the time by their letters" {
  expect read("<0:10>\nA: wa=\nB: شنو\nA: =salam\n<0:20>").flat_map(spans)
    == ["wa 10000-12000", "salam 15000-20000", "شنو 12000-15000"]
}

test "words before an answering bracket reach back to the start of the exchange" {
  text = "<0:00>\nA: salam [3likom]\nB: [wah] mshit <0:50> l ssou9 [lbare7]\nC: ah [safi]\n<1:00>"
  expect read(text).flat_map(spans).has("ah 0-54999")
}

test "one estimate can take most of another speaker's time" {
  text = "<0:00>\nA: [ah] {"wah ".repeat(10)}<0:11>\nB: [mshit] l <0:10>\n<0:12>"
  expect read(text).flat_map(spans).has("ah 0-8333")
}

test "words beyond the first or the last timestamp get a bound, and no estimate" {
  expect read("A: wah <0:05> la").flat_map(spans) == ["wah before(5000)", "la after(5000)"]
  expect read("A: wah").flat_map(spans) == ["wah unknown"]
}

test "equal timestamps are taken to be rounded, and aren't reported" {
  text = "<0:05> A: wah <0:05>"
  expect read(text).flat_map(spans) == ["wah 5000-5000"] and read(text).flat_map(reports).is_empty()
}

test "a mistyped timestamp spoils only the stretches beside it" {
  text = "<0:01>\nA: wa7ed\n<20:00>\nA: jouj\n<0:03>\nA: tlata\n<0:04>"
  expect read(text).flat_map(spans) == ["wa7ed 1000-1200000", "jouj impossible", "tlata 3000-4000"]
  expect read(text).flat_map(reports) == ["5:1 time_runs_backward(3:1)"]
}

test "a timestamp after an overlap that's far too late leaves the rest of its stretch impossible" {
  [stretch] = read("<0:00>\nA: [a]\nB: [b] <40:00>\nA: [c]\nB: [d] <0:08>\nA: e\n<0:12>") else never
  for word in ["c", "d", "e"] { expect word_in(stretch, word).timing is :impossible }
  expect reports(stretch) == ["5:8 time_runs_backward(3:8)", "7:1 time_runs_backward(3:8)"]
}

test "timestamps that run backward are reported even with no words between them" {
  expect read("<0:09>\n<0:08>").flat_map(reports) == ["2:1 time_runs_backward(1:1)"]
}

test "a timestamp that runs backward only takes the times of words whose bounds it crosses" {
  top = "<0:10>\nA: mshit [l ssou9] <0:25>\nB:       [ah]"
  [stretch] = read("{top}\n<0:12>") else never
  expect reports(stretch) == ["4:1 time_runs_backward(2:20)"]
  for word in ["mshit", "l", "ssou9", "ah"] { expect time_of(stretch, word).latest == 12_000 }
  expect read("{top}\n<0:02>").flat_map(words).map(word => word.timing is :impossible)
    == [true, true, true, true]
}

test "a timestamp amid an overlap times both speakers, and leaves the stretch open" {
  text = "<0:00> A: wa7ed [jouj] tlata\n<0:03> B: [ah] <0:04>\n<0:09> A: safi"
  expect read(text).map(stretch => (stretch.start, stretch.end)) == [(0, 9000), (9000, none)]
  expect read(text).flat_map(spans)
    == ["wa7ed 0-3000", "jouj 3000-4000", "tlata 4000-9000", "ah 3000-4000", "safi after(9000)"]
  expect read(text).flat_map(reports).is_empty()
}

test "timestamps that contradict each other through an overlap are reported" {
  text = "<0:00>\nA: [a] b <0:03> c\nB: d <0:05> e [f]\n<0:09>"
  expect read(text).flat_map(reports) == ["2:10 time_runs_backward(3:6)"]
  expect read(text).flat_map(spans)
    == ["a impossible", "b impossible", "c 5000-9000", "d 0-3000", "e impossible", "f impossible"]
}

test "a timestamp between two closing brackets times both" {
  below = "B: [ah wakha] <0:09>\nC: \{fin}\n<0:10>"
  [stretch] = read("<0:00>\nA: [mshit \{l ssou9} <0:05>]\n{below}") else never
  expect reports(stretch) == ["2:21 time_runs_backward(3:15)"]
  for word in ["ssou9", "wakha", "fin"] { expect time_of(stretch, word).end == 5000 }
  expect spans(stretch) == read("<0:00>\nA: [mshit \{l ssou9}] <0:05>\n{below}").flat_map(spans)
}

test "a timestamp between two opening brackets times both" {
  below = "B: [b]\nC: mshit l ssou9 \{c}\n<0:10>"
  [stretch] = read("<0:00>\nA: x [<0:02>\{a}]\n{below}") else never
  expect stretch.warnings.is_empty()
  for word in ["a", "b", "c"] { expect spans(stretch).has("{word} 2000-10000") }
  for word in ["x", "ssou9"] { expect time_of(stretch, word).end == 2000 }
  expect spans(stretch) == read("<0:00>\nA: x [\{<0:02>a}]\n{below}").flat_map(spans)
}

test "closing brackets that each have a timestamp keep their own" {
  text = "<0:00>\nA: [mshit \{l ssou9} <0:05>] <0:09>\nB: [ah wakha]\nC: \{fin}\n<0:10>"
  [stretch] = read(text) else never
  expect stretch.warnings.is_empty()
  expect ["ssou9", "fin", "wakha"].map(word => time_of(stretch, word).end) == [5000, 5000, 9000]
}

test "a timestamp between a closing and an opening bracket times only the first" {
  [stretch] = read("<0:00>\nA: [wah] <0:04> [la]\nB: [ah] safi [iyeh]\n<0:10>") else never
  expect overlaps(stretch) == ["wah|ah", "la|iyeh"] and stretch.warnings.is_empty()
  expect spans(stretch)
    == ["wah 0-4000", "la 7000-10000", "ah 0-4000", "safi 4000-7000", "iyeh 7000-10000"]
}

test "a timestamp that closes a stretch doesn't time the bracket after it" {
  [first, second] = read("<0:00>\nA: a <0:03> [b]\nB: c [d]\n<0:09>") else never
  expect spans(first) == ["a 0-3000"]
  expect spans(second) == ["b 6000-9000", "c 3000-6000", "d 6000-9000"]
  expect overlaps(second) == ["b|d"]
  expect first.warnings.is_empty() and second.warnings.is_empty()
}
