// Hands out the walkers one at a time, just as the rule says.
fn modeled(weights: [Int]) -> List<Int> {
  var walkers = weights.map(weight => weight * 10_000 / weights.sum())
  var remainders = weights.map(weight => weight * 10_000 % weights.sum())
  while walkers.sum() < 10_000 {
    var best = 0
    for at, remainder in remainders {
      if remainder >= remainders[best] { best = at }
    }

    walkers[best] += 1
    remainders[best] = -1
  }

  walkers
}

// With so few to choose from, remainders often tie.
type Few = Int where 0 <= it <= 6

test "the largest remainders get the spare walkers, and the later wins a tie" (
  drawn: List<Few>,
  other: u32,
) {
  weights = drawn.map(weight => Int(weight)) + [Int(other) + 1]
  expect scale(weights) == modeled(weights)
}

expect scale([1, 1, 1]) == [3333, 3333, 3334]
expect scale([Int.max_value() - 1, 1, 0]) == [10_000, 0, 0]
