import ./bounds { Stamp }
import ./warnings { Place }

test "a time goes to the nearest multiple, or to the later one if it's halfway" {
  expect [0, 19, 20, 39, 40, 41].map(time => move_time(time, anywhere, 40))
    == [0, 0, 40, 40, 40, 40]
  expect [1, 2].map(time => move_time(time, anywhere, 3)) == [0, 3]
  expect move_time(909, anywhere, 1) == 909
}

test "a time goes the other way if there's no room for the nearest multiple" {
  expect move_time(45, Span { start: 40, end: 80 }, 40) == 40
  expect move_time(45, Span { start: 41, end: 80 }, 40) == 80
  expect move_time(75, Span { start: 40, end: 80 }, 40) == 80
  expect move_time(75, Span { start: 40, end: 79 }, 40) == 40
}

test "a time stays if there's no room for any multiple" {
  time: Millis = each(41, 60, 79)
  expect move_time(time, Span { start: 41, end: 79 }, 40) == time
}

test "the longest recording and the longest step don't overflow" {
  longest = Int.max_value()
  expect move_time(longest, anywhere, 1000) == longest - 807
  expect move_time(longest / 2, anywhere, longest) == 0
  expect move_time(longest / 2 + 1, anywhere, longest) == longest
}

fn slot(earliest: Millis, start: Millis, end: Millis, latest: Millis) -> Slot {
  place = Place { line: 1, column: 1 }
  Slot {
    earliest: Stamp { time: earliest, place },
    latest: Stamp { time: latest, place },
    estimate: Span { start, end },
  }
}

// Shows each estimate with a step of 100. The events that aren't among `marks` are words.
fn moved(slots: [Slot], links: [(Size, Size)] = [], marks: [Size] = []) -> List<Text> {
  is_word = List.filled_by(slots.size, event => not marks.has(event))
  linked = links.map(((before, after)) => Link { before, after })
  move_words(slots, is_word, linked, 100).map(each => {
    each.estimate.map(span => "{span.start}-{span.end}") else "none"
  })
}

test "only the words that have estimates are moved" {
  slots = [
    slot(0, 140, 260, 900),
    slot(0, 260, 260, 900),
    Slot { ..slot(0, 0, 0, 0), estimate: none },
  ]
  expect moved(slots, marks: [1]) == ["100-300", "260-260", "none"]
}

test "words that start or end together are held by each other's bounds" {
  expect moved([slot(0, 160, 190, 190), slot(0, 160, 560, 900)]) == ["100-100", "100-600"]
  expect moved([slot(510, 510, 540, 900), slot(0, 160, 540, 900)]) == ["600-600", "200-600"]
}

test "a word isn't held by the bounds of one that has nothing to do with it" {
  expect moved([slot(0, 160, 190, 190), slot(0, 170, 560, 900)]) == ["100-100", "200-600"]
}

test "a timestamp between two words only holds each on its own side" {
  slots = [slot(0, 0, 130, 130), slot(130, 130, 130, 130), slot(130, 130, 500, 500)]
  expect moved(slots, [(0, 1), (1, 2)], marks: [1]) == ["0-100", "130-130", "200-500"]
}

test "a word that's held takes along those that it would pass, even beyond a mark" {
  late = [
    slot(510, 510, 520, 900),
    slot(0, 0, 520, 900),
    slot(0, 525, 525, 900),
    slot(0, 530, 540, 900),
  ]
  expect moved(late, [(1, 2), (2, 3)], marks: [2]) == ["600-600", "0-600", "525-525", "600-600"]

  early = [slot(0, 180, 190, 190), slot(0, 160, 170, 900), slot(0, 180, 500, 900)]
  expect moved(early, [(1, 2)]) == ["100-100", "100-100", "100-500"]
}

test "a point that's held from both sides stays" {
  expect moved([slot(110, 150, 500, 900), slot(0, 150, 190, 190)]) == ["150-500", "150-190"]
}
