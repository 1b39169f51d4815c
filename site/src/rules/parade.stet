// A town's incomes in marching order. All money is in whole cents, and places count from 0.

pub const cents_per_dollar = 100
pub const max_people = 100_000
pub const max_income = 1_000_000_000 * cents_per_dollar

pub type Income = Int where 0 <= it <= max_income

pub type Parade { pub readonly incomes: List<Income>, running_totals: List<Int> }
  claim 1 <= @incomes.size <= max_people
  claim is_poorest_first(@incomes)
  claim @running_totals.size == @incomes.size + 1
  claim every count in 0..=@incomes.size { @running_totals[count] == @incomes[..count].sum() }

pub spec fn is_poorest_first(incomes: [Income]) -> Bool {
  every later in 0..incomes.size {
    every earlier in 0..later { incomes[earlier] <= incomes[later] }
  }
}

pub fn Parade.new(take incomes: List<Income>) -> Parade {
  require 1 <= incomes.size <= max_people
  proved require is_poorest_first(incomes)
  claim result.incomes == incomes

  var running_totals: List<Int> = [0]
  for place, income in incomes { running_totals.push(running_totals[place] + income) }

  Parade { incomes, running_totals }
}

pub fn Parade.people(self) -> Int { @incomes.size }

// What the poorest `count` walkers have between them.
pub fn Parade.held_by_first(self, count: Int) -> Int {
  require 0 <= count <= @incomes.size
  claim result == @incomes[..count].sum()

  @running_totals[count]
}

pub fn Parade.total(self) -> Int {
  claim result == @incomes.sum()

  @held_by_first(@people())
}

pub fn Parade.has_income(self) -> Bool { @total() > 0 }

// The mean is seldom a whole number of cents, so this is only for showing and drawing.
pub fn Parade.mean(self) -> F64 { F64(@total()) / F64(@people()) }

// It doesn't divide by the rounded mean, so it's exactly 1 for someone who has the exact one.
pub fn Parade.times_the_mean(self, income: Income) -> F64 {
  F64(income * @people()) / F64(@total())
}

// The place of the walker who is at the lamp when half of the parade's time has gone.
pub fn Parade.middle_walker(self) -> Int { @people() / 2 }

// The place of the first walker whose income reaches the exact mean. There always is one.
pub fn Parade.average_walker(self) -> Int {
  claim 0 <= result < @incomes.size
  claim @incomes[result] * @incomes.size >= @incomes.sum()
  claim every earlier in 0..result { @incomes[earlier] * @incomes.size < @incomes.sum() }

  // The verdict relies on this when it says that everyone has exactly the mean.
  claim (result == 0) == (every income in @incomes { income * @incomes.size == @incomes.sum() })

  claim never panics
  claim terminates

  (people, total) = (@people(), @total())
  @incomes.partition_point(income => income * people < total)
}
