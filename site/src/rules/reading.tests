test "sums are read as people write them" {
  expect read_money(" $25,000 ") == 2_500_000
  expect read_money("1234.5") == 123_450
  expect read_money("0.07") == 7
  expect read_money("1,000,000,000") == max_income
}

test "a sum that's unclear or out of range is refused" {
  typed = each("", "12,50", "25.000", "-5", "1e3", "25k", "1.é", "1,000,000,000.01", "9".repeat(30))
  expect read_money(typed) is none
}

test "every sum reads back as it's written" (cents: Income) {
  expect read_money(money(cents)) == cents
}
