// Who holds what share. Shares run from 0 to 1, and a town with no income has none.
import ./parade { Parade }

// The share of all income that the poorest `count` walkers hold.
pub fn of_first(parade: Parade, count: Int) -> F64 {
  require parade.has_income()

  F64(parade.held_by_first(count)) / F64(parade.total())
}

// The Lorenz curve, which is what the poorest `fraction` of the town holds. If that cuts through
// a walker, it takes the same part of their income.
pub fn below(parade: Parade, fraction: F64) -> F64 {
  walkers = fraction * F64(parade.people())
  whole = walkers.floor().to_int_clamped(0, parade.people() - 1)
  (low, high) = (of_first(parade, whole), of_first(parade, whole + 1))
  low + (high - low) * (walkers - F64(whole))
}

pub fn between(parade: Parade, from: F64, to: F64) -> F64 {
  max(below(parade, to) - below(parade, from), 0.0)
}

// What each fifth of the town holds, poorest first.
pub fn fifths(parade: Parade) -> List<F64> {
  List.filled_by(5, fifth => between(parade, F64(fifth) / 5.0, F64(fifth + 1) / 5.0))
}

// The Gini coefficient, which is twice the area between the curve and the line of equality.
pub fn gini(parade: Parade) -> F64 {
  require parade.has_income()

  people = F64(parade.people())
  var gaps = 0.0
  for count in 1..parade.people() { gaps += F64(count) / people - of_first(parade, count) }
  max(2.0 * gaps / people, 0.0)
}
