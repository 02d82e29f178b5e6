import ./warnings { Place }

fn stamp(time: Size, line: Int = 1) -> Stamp { Stamp { time, place: Place { line, column: 1 } } }

fn estimated(earliest: Size, start: Size, end: Size, latest: Size) -> Timing {
  :estimated(Estimate { earliest, start, end, latest })
}

test "one exchange follows another" {
  var order = Order(stamp(0))
  first = order.add_word("A", "wah")
  order.end_exchange()
  second = order.add_word("B", "w")
  timings = order.solve(stamp(100)).timings
  expect timings[first] == estimated(0, 0, 75, 100)
    and timings[second] == estimated(0, 75, 100, 100)
}

test "a timestamp beside a bracket bounds the other speaker too" {
  var order = Order(none)
  before = order.add_word("A", "wah")
  bracket = order.add_bracket("A", :opening)
  after = order.add_word("A", "wah")
  order.begin_line()
  order.add_timestamp("B", stamp(40))
  order.tie(bracket, order.add_bracket("B", :opening))
  timings = order.solve(none).timings
  expect timings[before] == :before(40) and timings[after] == :after(40)
}

test "speakers in one exchange don't bound each other without a tie" {
  var order = Order(none)
  word = order.add_word("A", "wah")
  order.add_timestamp("B", stamp(40))
  expect order.solve(none).timings[word] == :unknown
}

test "a timestamp that runs backward is reported with the one that it contradicts" {
  var order = Order(stamp(90, line: 1))
  word = order.add_word("A", "wah")
  solution = order.solve(stamp(50, line: 3))
  expect solution.timings[word] == :impossible
  expect solution.warnings.map(warning => "{warning}")
    == ["3:1: this time is earlier than the one at 1:1, which it has to follow"]
}

test "a word can't lie between two instants that are the same" {
  var order = Order(stamp(0))
  first = order.add_bracket("A", :opening)
  inside = order.add_word("A", "wah")
  order.tie(first, order.add_bracket("A", :opening))
  outside = order.add_word("A", "wah")
  solution = order.solve(stamp(100))
  expect solution.is_tangled[first] and solution.timings[inside] == :impossible
  expect solution.timings[outside] == estimated(0, 50, 100, 100)
}

// Adds a run of marks, where "t" is a timestamp whose time is its index. Returns the time of each
// mark that has one exactly.
fn times_of(marks: [u8]) -> List<Int?> {
  var order = Order(none), events = List<Event?>()
  for at, mark in marks {
    if mark == 't' {
      order.add_timestamp("A", stamp(at))
      events.push(none)
    } else {
      events.push(order.add_bracket("A", if mark == '[' { :opening } else { :closing }))
    }
  }

  timings = order.solve(none).timings
  events.map(event => {
    :estimated(time) = timings[try event] else return none
    if time.earliest == time.latest { time.start } else { none }
  })
}

test "in any run of marks, a timestamp between like brackets times both, unless another times one" {
  for number in 0..3.pow(7) {
    marks = List.filled_by(7, at => "[]t"[number / 3.pow(at) % 3])
    times = times_of(marks)
    for at in 1..marks.size - 1 {
      if marks[at - 1..at + 2] is not ['[', 't', '['] | [']', 't', ']'] { continue }
      before = times[at - 1] else panic("the first bracket has a time")
      after = times[at + 1] else panic("the second bracket has a time")
      expect before == at or after == at

      // Any other timestamp is on the far side of its bracket, or of that bracket's row.
      expect marks[min(before + 1, at)..at].all(mark => mark == marks[at - 1])
      expect marks[at + 1..max(after, at + 1)].all(mark => mark == marks[at + 1])
    }
  }
}
