// What the tax and the dividend do to each bracket.
import fields
import ./census { Town }
import ./parade { Parade }

// `before` and `after` are the bracket's mean income, to the nearest cent. `share` is its part of
// the town's income afterward, if it has any.
pub data Line {
  id: Int,
  name: Text,
  people: Int,
  before: Int,
  after: Int,
  change: Int,
  share: F64?,
}

pub Line is fields.Fields

pub fn lines(town: Town, taxed: Parade) -> List<Line> {
  require taxed.incomes.size == town.parade.incomes.size
  claim result.size == town.census.brackets.size
  claim every id, line in result {
    line.name == town.census.brackets[id].name
      and line.people == town.census.brackets[id].people
      and is_nearest_mean(line.before, held_by(town, town.parade, id), line.people)
      and is_nearest_mean(line.after, held_by(town, taxed, id), line.people)
      and line.before + line.change == line.after
      and (line.share is none) == (taxed.incomes.sum() == 0)
  }

  (had, have) = (totals(town, town.parade), totals(town, taxed))
  List.filled_by(town.census.brackets.size, id => {
    bracket = town.census.brackets[id]
    people = bracket.people
    (before, after) = (mean(had[id], people), mean(have[id], people))
    share = if taxed.has_income() { some(F64(have[id]) / F64(taxed.total())) } else { none }
    Line { id, name: bracket.name, people, before, after, change: after - before, share }
  })
}

// What a bracket's own people have between them, wherever they march.
spec fn held_by(town: Town, parade: Parade, id: Int) -> Int {
  require parade.incomes.size == town.bracket_at.size

  range_list(0, parade.incomes.size)
    .sum(place => if town.bracket_at[place] == id { parade.incomes[place] } else { 0 })
}

spec fn is_nearest_mean(cents: Int, total: Int, people: Int) -> Bool {
  2 * (cents * people - total).abs() <= people
}

fn mean(total: Int, people: Int) -> Int {
  require total >= 0 and people > 0
  claim is_nearest_mean(result, total, people)

  (2 * total + people) / (2 * people)
}

fn totals(town: Town, parade: Parade) -> List<Int> {
  proved require parade.incomes.size == town.bracket_at.size
  claim result.size == town.census.brackets.size
  claim every id, total in result { total == held_by(town, parade, id) }

  var sums = List.filled(town.census.brackets.size, 0)
  for place, income in parade.incomes { sums[town.bracket_at[place]] += income }
  sums
}
