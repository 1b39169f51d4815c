// Turns a published table into the editor's rows, and says what it did to get them.
import ./census { HeadCount, max_brackets }
import ./draft { Problem, Row }
import ./parade { max_people }
import ./published { Entry, Percent, Table, problem_at }
import ./scaling { scaled_people }

pub data Pasted { text: Text = "" }

pub data Filling { rows: List<Row>, notes: List<Text> }

// A bracket that has walkers.
data Group { entry: Entry, people: HeadCount }

// Fails with the first problem.
pub fn Pasted.to_rows(self) -> Filling {
  found = Table.read(@text)
  var notes = List<Text>()
  groups = gather(found.entries, edit notes)
  list_names(edit notes, "Passed over", found.asides.map(aside => aside.name))

  var rows = List<Row>()
  for id, group in groups {
    entry = group.entry
    rows.push(Row.of(id, entry.name, group.people, entry.from, entry.to, entry.mean))
  }

  Filling { rows, notes }
}

fn gather(entries: [Entry], edit notes: List<Text>) -> List<Group> {
  walkers = count_walkers(entries, edit notes)
  var groups = List<Group>(), left_out = List<Text>()
  for at, entry in entries {
    if walkers[at] == 0 {
      left_out.push(entry.name)
    } else if entry.mean is some(mean) and not (entry.from <= mean <= (entry.to else mean)) {
      fail problem_at(entry.line, "The mean income is outside the range “{entry.name}”.")
    } else {
      groups.push(Group { entry, people: walkers[at] })
    }
  }

  if groups.size > max_brackets {
    fail Problem { message: "That's {groups.size} brackets. A town can have up to {max_brackets}." }
  }

  list_names(edit notes, "Left out, with no walkers", left_out)
  groups
}

const nobody = "The table has nobody in it. Each bracket needs a range with a dollar sign, a tab, "
  + "and then a count or a percent."

fn count_walkers(entries: [Entry], edit notes: List<Text>) -> List<Int> {
  percents = entries.count(entry => entry.amount is :percent(_))
  if 0 < percents < entries.size {
    fail Problem { message: "The table mixes counts and percents. Use one or the other." }
  }

  weights = entries.map(entry => match entry.amount {
    :count(count) => count
    :percent(percent) => percent.units
  })

  var total = 0
  for weight in weights {
    total = total.checked_add(weight)
      else fail Problem { message: "The table's counts or percents total far too much." }
  }

  if total == 0 { fail Problem { message: nobody } }
  if percents == 0 and total <= max_people {
    notes.push("The counts total {total.with_commas()}, and were kept.")
    return weights
  }

  if percents > 0 and not (99 <= Percent.units(total) <= 101) {
    fail Problem {
      message: "The percents total {written(Percent.units(total))}, and must total from 99% to 101%.",
    }
  }

  source = if percents > 0 {
    "Percents that total {written(Percent.units(total))}"
  } else {
    "The table's {total.with_commas()}"
  }

  notes.push("{source} were scaled to {scaled_people.with_commas()} walkers.")
  scaling.scale(weights)
}

// It isn't rounded, or a total that's refused could read as 99%.
fn written(percent: Percent) -> Text {
  var digits = percent.text()
  while digits.ends_with("0") { digits.truncate(digits.size - 1) }
  "{digits.strip_suffix(".") else digits}%"
}

fn list_names(edit notes: List<Text>, heading: Str, names: [Text]) {
  if not names.is_empty() {
    notes.push("{heading}: {names.map(name => "“{name}”").join(", ")}.")
  }
}
