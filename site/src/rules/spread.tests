fn is_within_a_dollar(found: [Income], exact: [Int]) -> Bool {
  found.size == exact.size
    and List.filled_by(found.size, at => found[at] - exact[at]).all(gap => gap.abs() <= 100)
}

test "a tail has the incomes that were worked out by hand" {
  four = pareto(4, 10_000_000, 20_000_000)
  expect is_within_a_dollar(four, [40_000_000, 16_568_542, 12_713_490, 10_717_968])
  expect four.sum() == 80_000_000
  expect is_within_a_dollar(pareto(16, 10_000_000_000, 20_000_000_000)[..1], [80_000_000_000])
}

// The income of the last of the richest `count`. It takes no difference of large sums, so it's good
// to far less than a cent.
fn modeled(people: Int, from: Int, mean: Int, count: Int) -> F64 {
  power = F64(from) / F64(mean)
  held = F64(people) * F64(mean) * (power * (F64(count) / F64(people)).ln()).exp()
  if count == 1 { held } else { -held * (power * (-1.0 / F64(count)).log1p()).expm1() }
}

fn check_tail(people: HeadCount, from: Income, mean: Income) {
  incomes = pareto(people, from, mean)
  expect incomes.sum() == people * mean and incomes.all(income => income >= from)

  var worst = 0.0
  for rank, income in incomes {
    worst = max(worst, (F64(income) - modeled(people, from, mean, rank + 1)).abs())
  }

  expect worst < 100.0
}

test "everyone in a tail that fits is within a dollar of the rule" (
  others: u8,
  a: Income,
  b: Income,
) {
  (people, from, mean) = (Int(others) + 1, max(min(a, b), 1), max(max(a, b), 1))
  expect pareto_peak(people, from, mean).is_near(modeled(people, from, mean, 1), 1.0)
  if pareto_peak(people, from, mean) <= F64(max_income) { check_tail(people, from, mean) }
}

test "so is everyone in the largest tails, from the flattest to the steepest" {
  set_time_limit(120s)
  (from, mean) = each(
    (max_income, max_income),
    (max_income - 13, max_income - 12),
    (99_000_000_000, 99_079_000_000),
    (150_000_000, 300_000_000),
    (1, 1_000_000),
    (1, 2),
  )
  expect pareto_peak(100_000, from, mean) <= F64(max_income)
  check_tail(100_000, from, mean)
}
