import ./parade { max_income, max_people }

fn pay(incomes: List<Income>, policy: Policy) -> Payout {
  town = Parade(incomes.sorted())
  redistribute(town, policy.rate_in(town))
}

test "a half tax moves everyone halfway to the mean" {
  payout = pay([0, 1000, 2000, 9000], :tax(50))
  expect (payout.pot, payout.dividend, payout.leftover_cents) == (6000, 1500, 0)
  expect payout.after.incomes == [1500, 2000, 2500, 6000]
}

test "taxes round up, and leftover cents go to the last walkers" {
  // The taxes are 11, 11, 11 and 50 cents, and 83 cents are four times 20, with 3 over.
  payout = pay([101, 101, 101, 500], :tax(10))
  expect (payout.pot, payout.dividend, payout.leftover_cents) == (83, 20, 3)
  expect payout.after.incomes == [110, 111, 111, 471]
}

test "a dividend that the town can't afford shares out everything" {
  expect pay([0, 100, 201], :dividend(5000)).after.incomes == [100, 100, 101]
  expect pay([0, 0], :dividend(5000)).after.incomes == [0, 0]
}

test "the largest and richest town keeps every cent" {
  incomes: List<Income> = List.filled_by(max_people, place => max_income - place)
  payout = pay(incomes, :dividend(77_777_777_777))
  expect payout.dividend == 77_777_777_777
  expect payout.after.total() == incomes.sum()
}

test "no tax changes nothing" (first: Income, others: List<Income>) {
  incomes = others + [first]
  expect pay(incomes, :tax(0)).after.incomes == incomes.sorted()
}

test "a full tax leaves everyone within a cent" (first: Income, others: List<Income>) {
  after = pay(others + [first], :tax(100)).after.incomes
  expect after[others.size] - after[0] <= 1
}

test "a dividend that the town can afford is paid exactly" (
  first: Income,
  others: List<Income>,
  percent: Percent,
) {
  incomes = others + [first]
  asked = incomes.sum() / incomes.size * percent / 100
  expect pay(incomes, :dividend(asked)).dividend == asked
}

test "someone on the mean neither gains nor loses" {
  incomes: List<Income> = [0, 0, 100, 300]
  after = pay(incomes, :tax(50)).after
  expect fortunes(Parade(incomes), after) == Fortunes { gainers: 2, losers: 1 }
}

test "a stray may be on either side of the mean, and isn't someone who only mirrors it" {
  // The mean is 10.
  before = Parade([0, 9, 11, 20])
  expect strays(before, before) == 0
  expect strays(before, Parade([2, 8, 11, 19])) == 1
  expect strays(before, Parade([2, 8, 12, 18])) == 2
  expect strays(before, Parade([1, 11, 11, 17])) == 0
}
