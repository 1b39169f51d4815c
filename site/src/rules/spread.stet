// The ways in which a bracket's income is spread among its people.
import ./census { HeadCount }
import ./parade { Income }

pub fn evenly(people: HeadCount, from: Income, to: Income) -> List<Income> {
  require from <= to
  claim result.size == people
  claim every income in result { from <= income <= to }
  claim result.sum() == people * (from + to) / 2

  List.filled_by(people, rank => middle_of_slice(people, from, to, rank))
}

// The range is cut into a slice for each person, who earns the middle of theirs. Both halves are
// measured from their own end, so that their roundings cancel in the bracket's total.
fn middle_of_slice(people: HeadCount, from: Income, to: Income, rank: Int) -> Income {
  require from <= to and 0 <= rank < people
  claim from <= result <= to

  // That's less than a cent from the exact middle of the slice.
  claim (2 * people * (result - from) - (2 * rank + 1) * (to - from)).abs() < 2 * people

  from_end = min(rank, people - 1 - rank)
  inset = (to - from) * (2 * from_end + 1) / (2 * people)
  if from_end == rank { from + inset } else { to - inset }
}
