fn pin(event: Size, time: Millis) -> Pin {
  Pin { event, stamp: Stamp { time, place: Place { line: event + 1, column: 1 } } }
}

fn link(before: Size, after: Size) -> Link { Link { before, after } }

fn chain(event_count: Size) -> List<Link> {
  List.filled_by(event_count - 1, at => link(at, at + 1))
}

fn estimates(slots: [Slot]) -> List<Text> {
  slots.map(slot => slot.estimate.map(span => "{span.start}-{span.end}") else "none")
}

test "words share the time between two timestamps by their letters" {
  slots = solve([0, 2, 6, 2, 0], [pin(0, 100), pin(4, 200)], chain(5))
  expect estimates(slots) == ["100-100", "100-120", "120-180", "180-200", "200-200"]
  expect slots[2].earliest?.time == 100 and slots[2].latest?.time == 200
}

test "each word is bounded by the nearest timestamps" {
  slots = solve([0, 1, 0, 9, 0], [pin(0, 0), pin(2, 80), pin(4, 100)], chain(5))
  expect estimates(slots) == ["0-0", "0-80", "80-80", "80-100", "100-100"]
}

test "two speakers reach a shared instant together, at the pace of the one with more to say" {
  links = [link(0, 1), link(0, 2), link(1, 3), link(2, 3), link(3, 4), link(4, 5)]
  slots = solve([0, 2, 8, 0, 2, 0], [pin(0, 0), pin(5, 100)], links)
  expect estimates(slots) == ["0-0", "0-80", "0-80", "80-80", "80-100", "100-100"]
}

test "a word leaves time for the longer of two that follow it at once" {
  links = [link(0, 1), link(1, 2), link(1, 3), link(2, 4), link(3, 4)]
  (first, second): (Size, Size) = each((2, 8), (8, 2))
  slots = solve([0, 2, first, second, 0], [pin(0, 0), pin(4, 100)], links)
  expect estimates(slots) == ["0-0", "0-20", "20-100", "20-100", "100-100"]
}

test "a word leaves no time for one that needn't end by its own deadline" {
  links = [link(0, 1), link(1, 2), link(1, 3), link(2, 4), link(3, 5), link(4, 5)]
  slots = solve([0, 2, 2, 90, 0, 0], [pin(0, 0), pin(4, 40), pin(5, 100)], links)
  expect estimates(slots) == ["0-0", "0-20", "20-40", "20-100", "40-40", "100-100"]
}

test "a word leaves no time for one between equal timestamps" {
  slots = solve([0, 2, 2, 0, 6, 0], [pin(0, 0), pin(3, 80), pin(5, 80)], chain(6))
  expect estimates(slots) == ["0-0", "0-40", "40-80", "80-80", "80-80", "80-80"]
}

test "there's no estimate without a timestamp on each side" {
  expect estimates(solve([3, 0, 3], [pin(1, 50)], chain(3))) == ["none", "50-50", "none"]
}

test "there's no estimate between timestamps that run backward" {
  slots = solve([0, 3, 0, 3, 0], [pin(0, 90), pin(2, 50), pin(4, 100)], chain(5))
  expect estimates(slots) == ["none", "none", "none", "90-100", "100-100"]
}

test "the longest recording doesn't overflow" {
  slots = solve([0, 1000, 1000, 0], [pin(0, 0), pin(3, Int.max_value())], chain(4))
  expect slots[2].estimate == Span { start: Int.max_value() / 2, end: Int.max_value() }
}
