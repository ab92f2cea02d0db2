fn held(line: Str, part_size: Size) -> HeldLine? {
  var so_far = HeldLine.new()
  for part in line.bytes.chunks(part_size) { so_far = try so_far.plus(part) }
  so_far
}

test "a date line is held and given back whole, however it's cut up" {
  (before, after) = (" ".repeat(each(0, 1, 100)), " ".repeat(each(0, 1, 2, 100)))
  line = "{before}Wednesday 30 September 1900{after}{each("", "\r")}"
  var whole = held(line, each(1, 7, 1000)) else panic("it wasn't held")
  expect whole.date() == Date { day: 30, month: 8, year: 1900 }

  limit = each(1, 16, 1000)
  for chunk in line.bytes.chunks(limit) { expect whole.take_bytes(limit) == chunk }
  expect whole.is_empty()
}

test "counting spaces doesn't make a date line of one that isn't" {
  line = each("", "   ", "Friday  7 May 1926", "Friday 7   May 1926", "Friday 7 May 1926\r ")
  expect held(line, each(1, 1000)) is some(whole) and whole.date() is none
}

test "a line is let go once it's too long, and spaces take no room" {
  expect held("x".repeat(30), 7) is not none and held("x".repeat(31), 7) is none
  expect held(" ".repeat(1000), 7)?.stretches == [Stretch { byte: ' ', size: 1000 }]
}
