// Estimates that are moved to multiples of a step.

import /tests/answers { lined_up, outline, read, spans, time_of, with_step }

const three_words = "<0:10>\nA: mshit l ssou9\n<0:12>"

test "a step moves estimates to its nearest multiples, and leaves their bounds" {
  [stretch] = read(three_words, with_step(40)) else never
  expect spans(stretch) == ["mshit 10000-10920", "l 10920-11080", "ssou9 11080-12000"]
  for word in ["mshit", "l", "ssou9"] {
    expect time_of(stretch, word).earliest == 10_000 and time_of(stretch, word).latest == 12_000
  }
}

test "a step of 1 is the same as none" {
  expect read(three_words).flat_map(spans)
    == ["mshit 10000-10909", "l 10909-11090", "ssou9 11090-12000"]
  expect read(three_words, with_step(1)) == read(three_words)
}

test "a word that a step leaves no time for still comes back, with no warning" {
  [stretch] = read(three_words, with_step(1000)) else never
  expect spans(stretch) == ["mshit 10000-11000", "l 11000-11000", "ssou9 11000-12000"]
  expect stretch.warnings.is_empty()
}

test "a time that's halfway between two multiples goes to the later one" {
  text = "<0:10>\nA: ah\nB: la\n<0:15>"
  expect read(text).flat_map(spans) == ["ah 10000-12500", "la 12500-15000"]
  expect read(text, with_step(1000)).flat_map(spans) == ["ah 10000-13000", "la 13000-15000"]
}

test "a step works in a lined-up transcript, with or without a list" {
  speakers: List<Text> = each([], ["A", "B", "C"])
  text = """
    <0:10>
    A: mshit [l ssou9]
    B:       [ah]
    C:       [fin]
    A: f rbat [7da ddar]
    B:        [ah wakha]
    <0:20>
    """
  [stretch] = read(text, lined_up(speakers).with_step(100)) else never
  expect outline(stretch) == "10-20, 2:10 with 3:10 with 4:10, 5:11 with 6:11"
  expect spans(stretch) == [
    "mshit 10000-12200",
    "l 12200-12600",
    "ssou9 12600-14800",
    "f 14800-15200",
    "rbat 15200-17000",
    "7da 17000-18300",
    "ddar 18300-20000",
    "ah 12200-14800",
    "ah 17000-17800",
    "wakha 17800-20000",
    "fin 12200-14800",
  ]
}

test "a step gives no estimate to a word that has none" {
  text = "A: salam\n<0:10>\nB: labas\n<0:05>\nA: safi"
  stretches = read(text, with_step(500))
  expect stretches.flat_map(spans)
    == ["salam before(10000)", "labas impossible", "safi after(5000)"]
  expect stretches.map(outline) == ["?-10", "10-5, 4:1 time_runs_backward(2:1)", "5-?"]
  expect stretches == read(text)
}

test "multiples are counted from 0:00, and no time is moved past a timestamp" {
  [stretch] = read("<0:10.010> A: mshit l ssou9 <0:12.030>", with_step(40)) else never
  expect spans(stretch) == ["mshit 10040-10920", "l 10920-11120", "ssou9 11120-12000"]
  expect (stretch.start, stretch.end) == (10_010, 12_030)
  expect time_of(stretch, "l").earliest == 10_010 and time_of(stretch, "l").latest == 12_030
}

test "words keep their times if there's no multiple between their timestamps" {
  text = each("<0:10.1> A: wa7ed jouj <0:10.9>", "<0:10.5> A: wah <0:10.5>")
  expect read(text, with_step(each(1000, Int.max_value()))) == read(text)
}

test "an overlap's sides begin together when one has a timestamp before the nearest multiple" {
  text = "<0:10>\nA: wakha [l <0:11.9> ssou9]\nB: [ah]\n<0:15>"
  expect read(text).flat_map(spans)
    == ["wakha 10000-11583", "l 11583-11900", "ssou9 11900-15000", "ah 11583-15000"]
  expect read(text, with_step(1000)).flat_map(spans)
    == ["wakha 10000-11000", "l 11000-11000", "ssou9 12000-15000", "ah 11000-15000"]
}

test "an overlap's sides end together when one has a timestamp after the nearest multiple" {
  text = "<0:10>\nA: [ah <0:11.1> l]\nB: [fin] mshiti lbare7\n<0:13>"
  expect read(text).flat_map(spans).has("fin 10000-11246")
  expect read(text, with_step(1000)).flat_map(spans) == [
    "ah 10000-11000",
    "l 12000-12000",
    "fin 10000-12000",
    "mshiti 12000-12000",
    "lbare7 12000-13000",
  ]
}

test "a mark that has the same time as a word's start doesn't keep that from a multiple" {
  text = "<0:10>\nA: [wah]\nB: [<0:10.1> <0:10.2> ah <0:10.3> la]\n<0:15>"
  expect read(text).flat_map(spans) == ["wah 10100-15000", "ah 10200-10300", "la 10300-15000"]
  expect read(text, with_step(1000)).flat_map(spans)
    == ["wah 11000-15000", "ah 10200-10300", "la 11000-15000"]
}

test "a step may part words that end together in different stretches" {
  expect read("<0:10> A: a <0:12.010> b <0:12.010>", with_step(40)).flat_map(spans)
    == ["a 10000-12000", "b 12010-12010"]
}
