// Characters that the typist can't see, and those that look like them but are letters.

import /overlap { Reader }
import /src/notation { Notation }
import /src/samples { survey }
import /tests/answers { read, reports, spans, turns }

test "a direction mark or a byte order mark hides nothing, and stays only after letters" {
  mark = each("\u{200e}", "\u{200f}", "\u{61c}", "\u{feff}")
  text = "{mark}A{mark}:{mark} {mark}wa{mark}h={mark}\n{mark}<0:05>{mark}\nA: {mark}=la{mark}"
  expect read(text).map(turns) == [["A1 wa{mark}h"], ["A1 la{mark}"]]
  expect read(text).flat_map(reports).is_empty()
}

test "a line that an editor has wrapped in a change of direction is read as any other" {
  (open, close) = each(("\u{202b}", "\u{202c}"), ("\u{2067}", "\u{2069}"))
  text = "A: wah=\n{open}<0:05>{close}\n{open}A: =la={close}\nA: =safi"
  expect read(text).map(turns) == [["A1 wah"], ["A1 la safi"]]
    and read(text).flat_map(reports).is_empty()
}

test "a direction mark inside a timestamp doesn't make it a word" {
  expect read("A: wah <\u{200e}0:05> la").flat_map(spans) == ["wah before(5000)", "la after(5000)"]
}

test "a direction mark in a lengthened word doesn't make its start a name" {
  expect read("wa:\u{200f}h safi").map(turns) == [["?1 wa:\u{200f}h safi"]]
}

test "a joiner, a soft hyphen or a tatweel is a letter, even at the start of a word" {
  letter = each("\u{200c}", "\u{200d}", "\u{ad}", "\u{640}")
  expect read("A: {letter}wah {letter}").map(turns) == [["A1 {letter}wah {letter}"]]
}

test "a direction mark stays in its word, and moves no estimate" {
  expect read("<0:10>\nA: ah\u{200f}\nB: la\n<0:15>").flat_map(spans)
    == ["ah\u{200f} 10000-12500", "la 12500-15000"]
  expect read("<0:10>\n\u{202b}A: ah\u{202c}\nB: la\n<0:15>").flat_map(spans)
    == ["ah\u{202c} 10000-12500", "la 12500-15000"]
  expect read("<0:10>\nA: و\u{2069}\u{200e} mshit\n<0:16>").flat_map(spans)
    == ["و\u{2069}\u{200e} 10000-11000", "mshit 11000-16000"]
}

test "an accent, a vowel mark or a joiner counts as a letter in an estimate" {
  letter = each("\u{301}", "\u{64f}", "\u{200d}")
  expect read("<0:10>\nA: ah{letter}\nB: la\n<0:15>").flat_map(spans)
    == ["ah{letter} 10000-13000", "la 13000-15000"]
}

test "an invisible continuation mark that's a word of its own is timed as a word" {
  reader = Reader(Notation { ..survey(), turn_breaks: "\u{200f}" })
  expect read("<0:10>\nA: a \u{200f} b\n<0:11>", reader.with_step(40)).flat_map(spans)
    == ["a 10000-10320", "\u{200f} 10320-10680", "b 10680-11000"]
}
