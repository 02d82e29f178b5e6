expect parse("0:05") == 5000
expect parse("75:00") == 4_500_000
expect parse("1:02:03.4") == 3_723_400
expect parse("12,25") == 12_250
expect parse("0.123987") == 123

test "digits alone, and damaged times, are not times" {
  text = each("", "3", "79", "1:2", "1:60", "1:", ":10", "1.", ".5", "1.2.3", "1.234x", "-1:00")
  expect parse(text) is none
  expect parse(each("1:00:00:00", "1:005")) is none
}

test "a time that is too large to hold is not a time" {
  expect parse("9223372036854775.807") == Int.max_value()
  expect parse(each("9223372036854775.808", "999999999999999999:00", "99999999999999999999.0"))
    is none
}

test "a printed time reads back the same" (time: Millis) {
  printed = "{time / 60_000}:{(time / 1000 % 60).zero_pad(2)}.{(time % 1000).zero_pad(3)}"
  expect parse(printed) == time
}
