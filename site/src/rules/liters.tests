test "liters go from 0 to 50, with a point or a comma" {
  expect read_liters("0") == 0
  expect read_liters(" 0,75 ") == 750
  expect read_liters(".5") == 500
  expect read_liters("50.0000") == 50_000
  expect read_liters("0.33333") == 334
}

test "anything else is refused" {
  expect read_liters(each("", ".", "-1", "51", "50.0001", "abc", "1.2.3", "1.000x", "1.00é"))
    is none
}

test "liters read back as they were written" (amount: Milliliters) {
  expect read_liters(liters(amount)) == amount
}

expect [0, 250, 6_000, 1_234_005].map(it => liters(it)) == ["0.0", "0.25", "6.0", "1234.005"]
