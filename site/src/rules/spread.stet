// The ways in which a bracket's income is spread among its people.
import ./census { HeadCount }
import ./parade { Income, max_income }

pub fn evenly(people: HeadCount, from: Income, to: Income) -> List<Income> {
  require from <= to
  claim result.size == people
  claim every income in result { from <= income <= to }
  claim result.sum() == even_total(people, from, to)

  incomes = List.filled_by(people, rank => middle_of_slice(people, from, to, rank))
  proof pairs_add_up(incomes, from + to)
  incomes
}

// Each person is paired with the one who is as far from the other end. An odd one out has half.
proof fn pairs_add_up(incomes: [Income], pair: Int) {
  require pair >= 0
  require every rank in 0..incomes.size / 2 {
    incomes[rank] + incomes[incomes.size - 1 - rank] == pair
  }

  require incomes.size % 2 == 0 or incomes[incomes.size / 2] == pair / 2
  claim incomes.sum() == incomes.size * pair / 2

  if incomes.size >= 2 { pairs_add_up(incomes[1..incomes.size - 1], pair) }
}

pub fn even_total(people: HeadCount, from: Income, to: Income) -> Int { people * (from + to) / 2 }

// The range is cut into a slice for each person, who earns the middle of theirs. Both halves are
// measured from their own end, so that their roundings cancel in the bracket's total.
fn middle_of_slice(people: HeadCount, from: Income, to: Income, rank: Int) -> Income {
  require from <= to and 0 <= rank < people
  claim from <= result <= to

  // That's less than a cent from the exact middle of the slice.
  claim (2 * people * (result - from) - (2 * rank + 1) * (to - from)).abs() < 2 * people

  from_end = min(rank, people - 1 - rank)
  inset = (to - from) * (2 * from_end + 1) / (2 * people)
  if from_end == rank { from + inset } else { to - inset }
}

// A Pareto tail, richest first. The richest fraction p of the people hold p ^ (from / mean) of the
// income.
pub fn pareto(people: HeadCount, from: Income, mean: Income) -> List<Income> {
  require 0 < from <= mean
  claim result.size == people
  claim every income in result { from <= income }
  claim result.sum() == people * mean

  total = people * mean
  var incomes = List<Income>(), given = 0
  for count in 1..=people {
    invariant incomes.sum() == given
    invariant (people - incomes.size) * from
      <= total - given
      <= (people - incomes.size) * max_income

    share = (F64(count) / F64(people)).pow(F64(from) / F64(mean))
    held = (F64(total) * share).round()

    // A power can be a few cents out in so large a sum, which mustn't take this person out of the
    // range, or leave the rest with more or less than fits in it.
    rest = people - count
    least = max(given + from, total - rest * max_income)
    most = min(given + max_income, total - rest * from)
    income = held.to_int_clamped(least, most) - given
    incomes.push(income)
    given += income
  }

  incomes
}

// What that rule gives the richest, to the nearest cent, even if it's more than anyone may have.
pub fn pareto_peak(people: HeadCount, from: Income, mean: Income) -> F64 {
  (F64(mean) * F64(people).pow(F64(mean - from) / F64(mean))).round()
}
