import ./samples { range }

test "ranges are read as they're written" {
  expect parse_ranges("10-20,35,0-12") == [range(10, 20), range(35, 35), range(0, 12)]
  expect parse_ranges("4294967295") == [range(4294967295, 4294967295)]
}

test "a mistyped range is refused" {
  expect parse_ranges(each("", "20-10", "1-", "-3", "1,,2", "1,", "1-2-3", "a", "4294967296"))
    is none
}

test "a range reads back from its text" (written: Range) {
  expect Range.read("{written}") == written
}

test "the first frame outside other ranges is found, whatever their order" {
  expect range(1, 30).first_outside([range(11, 19), range(21, 30), range(0, 10)]) == 20
  expect range(1, 30).first_outside([range(11, 40), range(1, 12)]) is none
  expect range(1, 30).first_outside([]) == 1
}
