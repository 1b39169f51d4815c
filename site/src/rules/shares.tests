import ./parade { Income }
import ./words { percent }

fn is_close(a: F64, b: F64) -> Bool { (a - b).abs() < 1e-9 }

test "shares add up along the parade" {
  parade = Parade([0, 100, 300, 600])
  expect of_first(parade, 3) == 0.4
  expect (below(parade, 0.0), below(parade, 0.5), below(parade, 1.0)) == (0.0, 0.1, 1.0)
  expect is_close(gini(parade), 0.5)
}

test "the richest tenth of four people is two fifths of the last one" {
  expect is_close(between(Parade([0, 100, 300, 600]), 0.9, 1.0), 0.24)
}

test "a town with a cent each is equal" {
  expect gini(Parade([1, 1, 1])) == 0.0
  expect below(Parade([1, 1]), 0.5) == 0.5
}

test "the Gini coefficient agrees with its definition by pairs" (others: List<Income>) {
  incomes = (others + [1]).sorted()
  differences = incomes.sum(a => incomes.sum(b => (a - b).abs()))
  expected = F64(differences) / (2.0 * F64(incomes.size) * F64(incomes.sum()))
  expect is_close(gini(Parade(incomes)), expected)
}

// A float that's a hair from 0 or 1 would be written as "<0.001%" or ">99.999%".
test "a fifth is said to hold nothing, or everything, just when it does" (
  idle: u8,
  others: List<Income>,
) {
  incomes = (List.filled(idle, Income(0)) + others + [1]).sorted()
  empty_fifths = 5 * incomes.count(income => income == 0) / incomes.size
  written = fifths(Parade(incomes)).map(percent)
  for fifth, text in written { expect (text == "0%") == (fifth < empty_fifths) }
  expect (written[4] == "100%") == (empty_fifths == 4)
}
