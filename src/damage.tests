import ./samples { survey }

test "a word that begins with a digit doesn't look like a time" {
  parts = "<{each("1:2", "12.5", "0,1", "0;1", " 0 : 1", "٠:٩")}"
  expect parts_at(parts + each("", "x", "5"), survey()) == parts.size

  word = each("", "3afak", "3:afak", "7.", ":10", "1 2:30", "0::1", "۴:۴")
  expect parts_at("<{word}", survey()) is none
}

test "a good timestamp isn't damaged, but is reported if it wasn't read as one" {
  line = "<0:05>"
  expect not has_damage(line, 0, line.size, survey())

  token = Token { kind: :timestamp(5000), start: 0, end: line.size }
  expect not is_reported_as_damaged(token, line, survey())
  expect is_reported_as_damaged(Token { ..token, kind: :letters }, line, survey())
}
