// A census while it's being typed, when any of it may be blank or wrong.
import fields
import unicode
import ./census { Bracket, Census, HeadCount, Name, max_brackets, max_name_length }
import ./parade { Income, max_income, max_people }
import ./reading { not_money, read_money, read_whole }
import ./spread
import ./words { money }

// An open bracket has this for its highest income.
pub const and_over = "and over"

// `to_when_closed` keeps the highest income of a row that's been opened, in case it's closed again.
pub data Row {
  id: Int,
  name: Text = "",
  people: Text = "",
  from: Text = "",
  to: Text = "",
  mean: Text = "",
  to_when_closed: Text = "",
}

pub Row is fields.Fields

pub table Field | label: Str       | hint: Str {
  name          | "Bracket"        | "Any name"
  people        | "People"         | "How many"
  from          | "Lowest income"  | "In dollars"
  to            | "Highest income" | "The same"
  mean          | "Mean income"    | "If known"
}

pub data Draft { name: Text, rows: List<Row> }

// `cell` is the id of the row to mend, and its field.
pub data Problem { message: Text, cell: (Int, Field)? = none }

pub fn Row.of(id: Int, name: Str, people: Int, from: Income, to: Income?, mean: Income?) -> Row {
  Row {
    id,
    name,
    people: people.with_commas(),
    from: money(from),
    to: if to == from { "" } else { to.map(cents => money(cents)) else and_over },
    mean: mean.map(cents => money(cents)) else "",
  }
}

pub fn Row.text(self, field: Field) -> edit Text {
  match field {
    :name => @name
    :people => @people
    :from => @from
    :to => @to
    :mean => @mean
  }
}

pub fn Row.is_open(self) -> Bool { unicode.trim(@to).equals_no_case_ascii(and_over) }

pub fn Row.set_open(edit self, is_open: Bool) {
  if is_open {
    @to_when_closed = replace(edit @to, and_over)
  } else {
    @to = replace(edit @to_when_closed, "")
  }
}

pub fn Draft.of(town: Census) -> Draft {
  var rows = List<Row>()
  for id, bracket in town.brackets {
    rows.push(Row.of(id, bracket.name, bracket.people, bracket.from, bracket.to, bracket.mean))
  }

  Draft { name: town.name, rows }
}

pub fn Draft.blank() -> Draft { Draft { name: "", rows: [Row { id: 0 }] } }

pub fn Draft.add_row(edit self) {
  last_id = @rows.map(row => row.id).max() else -1
  @rows.push(Row { id: last_id + 1 })
}

// Lays a spreadsheet's cells over the rows, with the first at `top` and `left`, and adds any rows
// that it needs. If they don't all fit, it changes nothing and returns false.
pub fn Draft.paste(edit self, cells: [List<Text>], top: Int, left: Field) -> Bool {
  columns = Field.all[Int(left)..]
  if top + cells.size > max_brackets or cells.any(line => line.size > columns.size) { return false }

  while @rows.size < top + cells.size { @add_row() }
  for down, line in cells {
    for across, text in line { @rows[top + down].text(columns[across]) = text }
  }

  true
}

// Fails with the first problem. A row that's all blank is passed over.
pub fn Draft.to_census(self) -> Census {
  name = read_name(@name, "Our town") else fail Problem { message: "The town's name {too_long}" }
  var brackets = List<Bracket>()
  for position, row in @rows {
    if Field.all.all(field => row.text(field).is_blank()) { continue }
    brackets.push(row.to_bracket(position + 1))
  }

  people = brackets.sum(bracket => bracket.people)
  if people == 0 {
    fail Problem { message: "A parade needs at least one person. Fill in a bracket." }
  }

  if people > max_people {
    fail Problem { message: "That's {people.with_commas()} people. {too_many}" }
  }

  if brackets.size > max_brackets {
    fail Problem { message: "A town can have up to {max_brackets} brackets." }
  }

  Census { name, brackets }
}

pub fn Draft.first_problem(self) -> Problem? {
  _ = @to_census() catch problem { return problem }
  none
}

const too_long = "can have up to {max_name_length} characters."

const too_many =
  "A town holds up to {max_people.with_commas()}, so divide every head count by the same number."

const too_rich = "and nobody can have more than {money(max_income)}."

fn Row.to_bracket(self, number: Int) -> Bracket {
  name =
    read_name(@name, "Bracket {number}") else fail @problem(number, :name, "The name {too_long}")
  count = read_whole(@people) else 0
  if count == 0 {
    fail @problem(number, :people, "People must be a whole number, 1 or more.")
  }

  people = HeadCount.of(count) else fail @problem(number, :people, too_many)

  from = read_money(@from) else fail @problem(number, :from, "The lowest income {not_money}")
  if @is_open() {
    return Bracket { name, people, from, to: none, mean: @open_mean(number, people, from) }
  }

  to = @sum_if_filled(number, :to) else from
  if to < from {
    fail @problem(number, :to, "The highest income is below the lowest.")
  }

  mean = @sum_if_filled(number, :mean)
  if mean is some(cents) and not (from <= cents <= to) {
    fail @problem(number, :mean, "The mean income must be from {money(from)} to {money(to)}.")
  }

  Bracket { name, people, from, to, mean }
}

fn Row.open_mean(self, number: Int, people: HeadCount, from: Income) -> Income {
  if from == 0 {
    fail @problem(number, :from, "An open bracket needs a lowest income above $0.")
  }

  mean = @sum_if_filled(number, :mean)
    else fail @problem(number, :mean, "An open bracket needs a mean income.")
  if mean < from {
    fail @problem(number, :mean, "The mean income is below the lowest.")
  }

  richest = spread.pareto_peak(people, from, mean)
  if richest > F64(max_income) {
    fail @problem(
      number,
      :mean,
      "The richest would have {words.nearest_money(richest)}, {too_rich}",
    )
  }

  mean
}

fn Row.sum_if_filled(self, number: Int, field: Field) -> Income? {
  if @text(field).is_blank() { return none }
  cents = read_money(@text(field))
    else fail @problem(number, field, "The {field.label.lower_ascii()} {not_money}")
  cents
}

fn Row.problem(self, number: Int, field: Field, message: Str) -> Problem {
  Problem { message: "Row {number}: {message}", cell: (@id, field) }
}

fn read_name(typed: Str, if_blank: Str) -> Name? {
  name = unicode.trim(typed)
  Name.of(if name.is_blank() { if_blank } else { name })
}
