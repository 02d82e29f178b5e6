const at_margin = Stance { position: 0, is_line_led_by_speech: false }

// Opens and closes a bracket for each speaker and kind, each on a line of its own.
fn Pairing.say(edit self, brackets: [(Str, Size)]) {
  for (speaker, kind) in brackets {
    place = Place { line: @brackets.size + 1, column: 1 }
    @open(kind, speaker, place, at_margin, 0)
    @close(kind, speaker, place, 0)
  }
}

fn Pairing.problems(self) -> List<Text> {
  @unmatched().map(warning => "{warning.place.line} {warning.problem}")
}

test "brackets pair in the order that they were typed" {
  var pairing = Pairing(:free)
  pairing.say([("A", 0), ("A", 0), ("B", 0), ("C", 0), ("C", 0), ("A", 0)])
  expect pairing.overlaps() == [[0, 2], [1, 3], [4, 5]]
  expect pairing.problems().is_empty()
}

test "a bracket pairs with neither its own speaker nor another kind" {
  var pairing = Pairing(:free)
  pairing.say([("A", 0), ("A", 0), ("B", 1), ("C", 0)])
  expect pairing.overlaps() == [[0, 3]]
  expect pairing.problems() == ["2 unpaired_bracket", "3 unpaired_bracket"]
}

test "a bracket stops waiting when its exchange ends" {
  var pairing = Pairing(:free)
  pairing.say([("A", 0)])
  pairing.end_exchange()
  expect not pairing.exchange_has_brackets()
  pairing.say([("B", 0), ("A", 0)])
  expect pairing.overlaps() == [[1, 2]] and pairing.problems() == ["1 unpaired_bracket"]
}

test "a bracket is closed only by its own speaker and kind" {
  var pairing = Pairing(:free)
  pairing.open(0, "A", Place { line: 1, column: 1 }, at_margin, 0)
  pairing.close(1, "A", Place { line: 2, column: 1 }, 0)
  pairing.close(0, "B", Place { line: 3, column: 1 }, 0)
  expect pairing.open_for("A") == [0] and pairing.open_for("B").is_empty()
  expect pairing.problems()
    == ["2 unopened_bracket", "3 unopened_bracket", "1 unclosed_bracket", "1 unpaired_bracket"]
}

test "lined-up brackets make one overlap, until one of its speakers comes again" {
  var pairing = Pairing(:lined_up)
  pairing.say([("A", 0), ("B", 0), ("D", 1), ("C", 0), ("B", 0), ("D", 0), ("A", 0)])
  expect pairing.overlaps() == [[0, 1, 3], [4, 5, 6]]
  expect pairing.problems() == ["3 unpaired_bracket"]
}

test "a lined-up bracket joins only the nearest one, and only in its exchange" {
  var pairing = Pairing(:lined_up)
  pairing.say([("A", 0), ("A", 0), ("B", 0)])
  pairing.end_exchange()
  pairing.say([("C", 0)])
  expect pairing.overlaps() == [[1, 2]]
  expect pairing.problems() == ["1 unpaired_bracket", "4 unpaired_bracket"]
}
