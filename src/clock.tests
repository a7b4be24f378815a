import ./offsets

fn as_a_cell(text: Str) -> InputSeconds? {
  known_offsets = offsets.parse("sensor,offset\ncam,\"{text}\"\n") catch _ { return none }
  known_offsets.of("cam")
}

test "a time is read just as a file's cell is" {
  sign = each("", "-", "+", " ")
  digits = each("", "0", "07", "1,000", "4000000000", "4000000001", "99999999999999999999")
  rest = each("", ".", ".5", ".000000001", ".0000000001", ".5000000000", "e3", "E-1", "s", " ")
  expect parse(sign + digits + rest) == as_a_cell(sign + digits + rest)
}

test "bounds show the ends that they have" {
  expect Bounds { earliest: 49, latest: 53.5 }.show() == "49 to 53.5 s"
  expect Bounds { earliest: -2, latest: -2 }.show() == "-2 to -2 s"
  expect Bounds { earliest: none, latest: 1 }.show() == "up to 1 s"
  expect Bounds { earliest: 102.5, latest: none }.show() == "from 102.5 s"
  expect Bounds { earliest: none, latest: none }.show() == "unknown"
}
