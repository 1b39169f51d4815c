// Numbers as the page writes them.
import ./parade { cents_per_dollar, max_people }

pub const parade_minutes = 60

pub fn exact_money(cents: Int) -> Text {
  require cents >= 0

  "${(cents / cents_per_dollar).with_commas()}.{(cents % cents_per_dollar).zero_pad(2)}"
}

// Leaves off the cents if there are none.
pub fn money(cents: Int) -> Text { exact_money(cents).replace(".00", "") }

pub fn nearest_money(cents: F64) -> Text {
  money(cents.round().to_int() else panic("a sum of money is finite"))
}

pub fn change(cents: Int) -> Text {
  sign = if cents > 0 { "+" } else if cents < 0 { "−" } else { "" }
  sign + exact_money(cents.abs())
}

// For the round numbers on a ruler.
pub fn short_money(cents: Int) -> Text {
  dollars = F64(cents) / F64(cents_per_dollar)
  if dollars >= 1e9 { return "${dollars / 1e9}B" }
  if dollars >= 1e6 { return "${dollars / 1e6}M" }
  if dollars >= 1e3 { return "${dollars / 1e3}k" }
  money(cents)
}

// Has one decimal, or three where one would make "almost all" read as all, or "a few" as none.
// Where even three would, it gives a bound.
pub fn percent(share: F64) -> Text {
  if 0.0 < share < 0.00001 { return "<0.001%" }
  if 0.99999 < share < 1.0 { return ">99.999%" }
  places = if 0.001 <= share <= 0.999 { 1 } else { 3 }
  "{(share * 100.0).round_to(6).round_to(places)}%".replace(".0%", "%")
}

// Goes before the thing that's compared with, as in "3.50 times" or "40% of".
pub fn multiple(ratio: F64) -> Text {
  if ratio < 1.0 { return "{percent(ratio)} of" }
  if ratio < 10.0 { return "{ratio.to_fixed(2)} times" }
  "{ratio.round().to_int_clamped(0, max_people).with_commas()} times"
}

// The smallest of 1, 2, 5, 10, 20 and so on that reaches `limit` within `most_steps`.
pub fn round_step(limit: Int, most_steps: Int) -> Int {
  var power = 1
  loop {
    for factor in [1, 2, 5] {
      if factor * power * most_steps >= limit { return factor * power }
    }

    power *= 10
  }
}

// When a walker reaches the lamp, if the whole parade takes an hour and everyone has an equal turn.
pub fn clock(place: Int, people: Int) -> Text {
  seconds = place * parade_minutes * 60 / people
  "{seconds / 60}:{(seconds % 60).zero_pad(2)}"
}

expect exact_money(123_456_700) == "$1,234,567.00"
expect [0, 5, 10_000, 10_050].map(money) == ["$0", "$0.05", "$100", "$100.50"]
expect [50, 5_000_000, 150_000_000].map(short_money) == ["$0.50", "$50k", "$1.5M"]

expect [0.0, 0.00001, 0.8575, 0.9999, 1.0].map(percent)
  == ["0%", "0.001%", "85.8%", "99.99%", "100%"]

expect [0.4, 3.5, 2200.4].map(multiple) == ["40% of", "3.50 times", "2,200 times"]
expect [0, 7, 60, 61, 5719].map(limit => round_step(limit, 6)) == [1, 2, 10, 20, 1000]
expect [0, 343, 399].map(place => clock(place, 400)) == ["0:00", "51:27", "59:51"]
