// The arithmetic that turns a country into a town.
import ./census { HeadCount }

pub const scaled_people = 10_000

type Walkers = Decimal(0)

// Each bracket gets the whole part of its share. The rest go one each to the largest remainders,
// and the later bracket wins a tie.
pub fn scale(weights: [Int]) -> List<Int> {
  require weights.all(weight => weight >= 0) and weights.any(weight => weight > 0)
  spec whole = weights.sum()
  claim result.size == weights.size and result.sum() == 10_000
  claim every at, walkers in result { (walkers * whole - 10_000 * weights[at]).abs() < whole }

  // The library gives a tie to the earlier, so it gets them backward.
  shares = Walkers.units(scaled_people).split_by_weights(weights.reversed())
    else panic("someone is in the table")
  shares.map(share => share.units).reversed()
}

// The mean that these people need, to bring a total from `held` to `wanted`. It's to the nearest
// cent, with halves going up, and may be below zero.
pub fn missing_mean(people: HeadCount, held: Int, wanted: Int) -> Int {
  claim -people < 2 * (held + people * result - wanted) <= people

  (2 * (wanted - held) + people).floor_div(2 * people)
}
