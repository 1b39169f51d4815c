// How many walkers a table's counts or percents come to.
import ./parade { max_people }
import ./published { Entry, ExactPercent, Refusal }
import ./scaling { scaled_people }

// `walkers` has a number for each entry, and `note` says whether they were kept or scaled.
pub data Tally { walkers: List<Int>, note: Text }

const nobody = "The table has nobody in it. Each bracket needs a range with a dollar sign, a tab, "
  + "and then a count or a percent."

pub fn count_walkers(entries: [Entry]) -> Tally {
  claim if succeeds {
    result.walkers.size == entries.size
      and every at, entry in entries { entry.amount.weight() != 0 or result.walkers[at] == 0 }
  }

  percents = entries.count(entry => entry.amount is :percent(_))
  if 0 < percents < entries.size {
    fail Refusal { message: "The table mixes counts and percents. Use one or the other." }
  }

  weights = entries.map(entry => entry.amount.weight())
  total = add_up(weights)
  if total == 0 { fail Refusal { message: nobody } }
  if percents > 0 { return from_percents(weights, ExactPercent.units(total)) }
  if total > max_people { return scaled(weights, "The table's {total.with_commas()}") }
  Tally { walkers: weights, note: "The counts total {total.with_commas()}, and were kept." }
}

fn add_up(weights: [Int]) -> Int {
  var total = 0
  for weight in weights {
    total = total.checked_add(weight)
      else fail Refusal { message: "The table's counts or percents total far too much." }
  }

  total
}

fn from_percents(weights: [Int], total: ExactPercent) -> Tally {
  if not (99 <= total <= 101) {
    fail Refusal {
      message: "The percents total {written(total)}, and must total from 99% to 101%.",
    }
  }

  scaled(weights, "Percents that total {written(total)}")
}

fn scaled(weights: [Int], source: Str) -> Tally {
  Tally {
    walkers: scaling.scale(weights),
    note: "{source} were scaled to {scaled_people.with_commas()} walkers.",
  }
}

// It isn't rounded, or a total that's refused could read as 99%.
fn written(percent: ExactPercent) -> Text {
  var digits = percent.text()
  while digits.ends_with("0") { digits.truncate(digits.size - 1) }
  "{digits.strip_suffix(".") else digits}%"
}
