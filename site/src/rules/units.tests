test "a distance may have a point, a comma or no decimals" {
  expect read_distance(" 41 ") == 41_000
  expect read_distance("41.5") == 41_500
  expect read_distance("41,25") == 41_250
  expect read_distance(".5") == 500
  expect read_distance("999999.999") == 999_999_999
}

test "anything else isn't a distance" {
  expect read_distance(each("", ".", "-3", "+3", "1,234", "1.2.3", "1e3", "4 km", "1000000"))
    is none
}

test "a reading reads back as it was written" (reading: Reading) {
  expect read_distance(exact(reading)) == reading
}

expect tenths(41_249) == "41.2"
expect tenths(41_950) == "42.0"
expect tenths(-1_300) == "−1.3"
expect tenths(-20) == "0.0"
expect convert(10_000, :mile, :kilometer) == 16_093
expect convert(16_093, :kilometer, :mile) == 10_000
