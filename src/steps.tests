const anywhere = Span { start: 0, end: Int.max_value() }

test "a time goes to the nearest multiple, or to the later one if it's halfway" {
  expect [0, 19, 20, 39, 40, 41].map(time => move_time(time, anywhere, 40))
    == [0, 0, 40, 40, 40, 40]
  expect [1, 2].map(time => move_time(time, anywhere, 3)) == [0, 3]
  expect move_time(909, anywhere, 1) == 909
}

test "a time goes the other way if there's no room for the nearest multiple" {
  expect move_time(45, Span { start: 40, end: 80 }, 40) == 40
  expect move_time(45, Span { start: 41, end: 80 }, 40) == 80
  expect move_time(75, Span { start: 40, end: 80 }, 40) == 80
  expect move_time(75, Span { start: 40, end: 79 }, 40) == 40
}

test "a time stays if there's no room for any multiple" {
  time: Millis = each(41, 60, 79)
  expect move_time(time, Span { start: 41, end: 79 }, 40) == time
}

test "the longest recording and the longest step don't overflow" {
  longest = Int.max_value()
  expect move_time(longest, anywhere, 1000) == longest - 807
  expect move_time(longest / 2, anywhere, longest) == 0
  expect move_time(longest / 2 + 1, anywhere, longest) == longest
}
