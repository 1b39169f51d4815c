// A flat tax, all of which is paid back as an equal dividend.
//
// Each person's tax is rounded up to a whole cent. The pot is shared equally, and the cents that
// won't divide go one each to the last walkers, who paid the most. To give them to the first would
// lift someone above an equal who is behind them, and the parade would have to be reshuffled.
import ./parade { Income, Parade }

pub type Percent = Int where 0 <= it <= 100

// Every cent of tax is paid out, so choosing either the tax or the dividend settles the other.
pub type Policy = tax(Percent) | dividend(Income)

// The share of each income that's taxed, as an exact fraction.
pub data Rate { part: Int, whole: Int } where 0 <= part <= whole and whole > 0

pub fn Rate.share(self) -> F64 { F64(@part) / F64(@whole) }

pub fn Rate.tax_on(self, income: Income) -> Income {
  claim result <= income
  claim (result - 1) * @whole < income * @part <= result * @whole

  Int((i128(income) * @part + @whole - 1) / @whole)
}

// A dividend that the town can't afford takes all that there is.
pub fn Policy.rate_in(self, town: Parade) -> Rate {
  spec total = town.incomes.sum()
  claim match self {
    :tax(percent) => result.part * 100 == percent * result.whole
    :dividend(each) => result.part * total == min(each * town.incomes.size, total) * result.whole
  }

  claim never panics
  claim terminates

  match self {
    :tax(percent) => Rate { part: percent, whole: 100 }
    :dividend(each) => Rate {
      part: min(each * town.people(), town.total()),
      whole: max(town.total(), 1),
    }
  }
}

pub data Payout { pot: Int, dividend: Int, leftover_cents: Int, after: Parade }

pub fn redistribute(before: Parade, rate: Rate) -> Payout {
  spec people = before.incomes.size

  // Nobody leaves, and no cent is made or lost.
  claim result.after.incomes.size == people
  claim result.after.incomes.sum() == before.incomes.sum()

  // Everyone gets just what the stated rule gives them, in the place that they already had.
  claim result.pot == before.incomes.sum(income => rate.tax_on(income))
  claim result.pot == result.dividend * people + result.leftover_cents
  claim 0 <= result.leftover_cents < people
  claim every place, income in before.incomes {
    extra = if place >= people - result.leftover_cents { 1 } else { 0 }
    result.after.incomes[place] == income - rate.tax_on(income) + result.dividend + extra
  }

  // However the cents fall, the poorest walker never loses, and the richest never gains.
  claim result.after.incomes[0] >= before.incomes[0]
  claim result.after.incomes[people - 1] <= before.incomes[people - 1]

  claim never panics
  claim terminates

  taxes = collect(before, rate)
  pot = taxes.sum()
  (dividend, leftover_cents) = (pot / before.people(), pot % before.people())

  // An equal share lies between the least tax and the most, which is why the poorest can't lose.
  prove taxes[0] <= dividend and dividend + min(leftover_cents, 1) <= taxes[people - 1]
  Payout { pot, dividend, leftover_cents, after: pay_out(before, taxes, dividend, leftover_cents) }
}

// Whoever has more pays no less, and still keeps no less.
spec fn keeps_order(incomes: [Income], taxes: [Income]) -> Bool {
  taxes.size == incomes.size and every later in 0..incomes.size {
    every earlier in 0..later {
      0 <= taxes[later] - taxes[earlier] <= incomes[later] - incomes[earlier]
    }
  }
}

fn collect(town: Parade, rate: Rate) -> List<Income> {
  claim result == town.incomes.map(income => rate.tax_on(income))
  claim keeps_order(town.incomes, result)

  town.incomes.map(income => rate.tax_on(income))
}

fn pay_out(town: Parade, taxes: [Income], dividend: Int, leftover_cents: Int) -> Parade {
  proved require keeps_order(town.incomes, taxes) and 0 <= leftover_cents < taxes.size
  claim result.incomes.size == taxes.size
  claim result.incomes.sum()
    == town.incomes.sum() - taxes.sum() + dividend * taxes.size + leftover_cents
  claim every place, income in town.incomes {
    extra = if place >= taxes.size - leftover_cents { 1 } else { 0 }
    result.incomes[place] == income - taxes[place] + dividend + extra
  }

  first_with_extra = town.people() - leftover_cents
  var incomes = List<Income>()
  for place, income in town.incomes {
    invariant incomes.sum()
      == town.incomes[..place].sum()
        - taxes[..place].sum()
        + dividend * place
        + max(place - first_with_extra, 0)

    extra = if place >= first_with_extra { 1 } else { 0 }
    incomes.push(income - taxes[place] + dividend + extra)
  }

  Parade(incomes)
}

// The next four go from a slider's setting to the payout, by the same two calls as the page.
pub proof fn tax_is_the_chosen_percent(town: Parade, percent: Percent) {
  spec payout = redistribute(town, Policy.tax(percent).rate_in(town))
  claim every place, income in town.incomes {
    extra = if place >= town.incomes.size - payout.leftover_cents { 1 } else { 0 }
    payout.after.incomes[place] == income - (income * percent + 99) / 100 + payout.dividend + extra
  }
}

// If the town can't afford that sum, it pays the most that it can.
pub proof fn dividend_is_the_chosen_sum(town: Parade, each: Income) {
  spec rate = Policy.dividend(each).rate_in(town)
  spec payout = redistribute(town, rate)
  spec people = town.incomes.size
  claim payout.dividend == min(each, town.incomes.sum() / people)

  rounding_adds_under_a_cent_each(town.incomes, rate)
  spec needed = min(each * people, town.incomes.sum())
  prove needed <= payout.pot < needed + people
  prove payout.pot <= town.incomes.sum()
}

pub proof fn zero_changes_nothing(town: Parade, policy: Policy) {
  claim if policy is :tax(0) | :dividend(0) {
    redistribute(town, policy.rate_in(town)).after.incomes == town.incomes
  }
}

pub proof fn sharing_all_leaves_everyone_within_a_cent_of_the_mean(town: Parade, policy: Policy) {
  spec people = town.incomes.size
  spec total = town.incomes.sum()
  claim if policy is :tax(100) or (policy is :dividend(each) and each * people >= total) {
    every income in redistribute(town, policy.rate_in(town)).after.incomes {
      (income * people - total).abs() < people
    }
  }
}

// The verdict relies on this. Since taxes round up, a rate just under 100% can take everything too.
pub proof fn if_all_is_shared_leftover_cents_set_the_time(town: Parade, rate: Rate) {
  spec people = town.incomes.size
  spec total = town.incomes.sum()
  spec payout = redistribute(town, rate)
  claim if payout.pot == total {
    every income in payout.after.incomes { (income * people - total).abs() < people }
  }

  claim if payout.pot == total {
    payout.after.average_walker()
      == if payout.leftover_cents == 0 { 0 } else { people - payout.leftover_cents }
  }

  if payout.pot == total {
    prove every income in town.incomes { rate.tax_on(income) == income }
    prove every place, income in payout.after.incomes {
      income == payout.dividend + (if place >= people - payout.leftover_cents { 1 } else { 0 })
    }

    prove every place, income in payout.after.incomes {
      (income * people >= total)
        == (payout.leftover_cents == 0 or place >= people - payout.leftover_cents)
    }
  }
}

// If cents could be split, everyone would keep the untaxed part of their own income, and get the
// taxed part of the mean. Both sides are scaled up to stay whole.
pub proof fn rounding_moves_nobody_by_two_cents(town: Parade, rate: Rate, place: Int) {
  require 0 <= place < town.incomes.size

  spec people = town.incomes.size
  spec scale = people * rate.whole
  spec exact =
    (rate.whole - rate.part) * town.incomes[place] * people + rate.part * town.incomes.sum()
  claim (redistribute(town, rate).after.incomes[place] * scale - exact).abs() < 2 * scale

  rounding_adds_under_a_cent_each(town.incomes, rate)
  spec payout = redistribute(town, rate)
  spec paid = rate.tax_on(town.incomes[place])
  spec received = payout.after.incomes[place] - town.incomes[place] + paid
  prove -people < received * people - payout.pot < people
  prove -scale < (received * people - payout.pot) * rate.whole < scale
}

proof fn rounding_adds_under_a_cent_each(incomes: [Income], rate: Rate) {
  spec excess = incomes.sum(income => rate.tax_on(income)) * rate.whole - incomes.sum() * rate.part
  claim 0 <= excess <= incomes.size * (rate.whole - 1)

  if incomes.size > 0 { rounding_adds_under_a_cent_each(incomes[1..], rate) }
}

pub data Fortunes { gainers: Int = 0, losers: Int = 0 }

pub fn fortunes(before: Parade, after: Parade) -> Fortunes {
  require before.incomes.size == after.incomes.size
  spec places = range_list(0, before.incomes.size)
  claim result.gainers == places.count(place => after.incomes[place] > before.incomes[place])
  claim result.losers == places.count(place => after.incomes[place] < before.incomes[place])

  var counted = Fortunes {}
  for place, income in before.incomes {
    if after.incomes[place] > income { counted.gainers += 1 }
    if after.incomes[place] < income { counted.losers += 1 }
  }

  counted
}

// How many people end further from the mean than they began, which only rounding can do.
pub fn strays(before: Parade, after: Parade) -> Int {
  require before.incomes.size == after.incomes.size and before.total() == after.total()
  spec people = before.incomes.size
  claim result == range_list(0, people).count(
    place => (after.incomes[place] * people - after.incomes.sum()).abs()
      > (before.incomes[place] * people - before.incomes.sum()).abs()
  )

  // A move ends further away if its midpoint is past the mean. Doubling both keeps the loop's sums
  // whole, and small enough to be quick in a browser.
  twice_total = 2 * before.total()
  (low, high) = (twice_total / before.people(), twice_total.ceil_div(before.people()))
  var count = 0
  for place, had in before.incomes {
    has = after.incomes[place]
    is_stray = (has > had and has + had > low) or (has < had and has + had < high)
    prove (has + had > low) == ((has + had) * people > twice_total)
    prove (has + had < high) == ((has + had) * people < twice_total)
    prove is_stray
      == ((has * people - after.incomes.sum()).abs() > (had * people - before.incomes.sum()).abs())
    if is_stray { count += 1 }
  }

  count
}
