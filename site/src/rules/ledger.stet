// What the tax and the dividend do to each bracket.
import fields
import ./census { Town }
import ./parade { Parade }

// `before` and `after` are the bracket's mean income, to the nearest cent. `share` is its part of
// the town's income afterward.
pub data Line { id: Int, name: Text, people: Int, before: Int, after: Int, change: Int, share: F64 }
pub Line is fields.Fields

pub fn lines(town: Town, taxed: Parade) -> List<Line> {
  (had, have) = (totals(town, town.parade), totals(town, taxed))
  List.filled_by(town.census.brackets.size, id => {
    bracket = town.census.brackets[id]
    people = bracket.people
    (before, after) = (mean(had[id], people), mean(have[id], people))
    share = if taxed.total() == 0 {
      F64(people) / F64(taxed.people())
    } else {
      F64(have[id]) / F64(taxed.total())
    }

    Line { id, name: bracket.name, people, before, after, change: after - before, share }
  })
}

fn mean(total: Int, people: Int) -> Int { (2 * total + people) / (2 * people) }

fn totals(town: Town, parade: Parade) -> List<Int> {
  var sums = List.filled(town.census.brackets.size, 0)
  for place, income in parade.incomes { sums[town.bracket_at[place]] += income }
  sums
}
