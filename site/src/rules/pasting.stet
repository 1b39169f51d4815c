// Turns a published table into the editor's rows, and says what it did to get them.
import ./census { HeadCount, max_brackets }
import ./draft { Row }
import ./parade { Income, max_income, max_people }
import ./published { Aside, Entry, ExactPercent, Refusal, Table, refusal_at }
import ./reading { not_money, read_money }
import ./scaling { scaled_people }
import ./spread
import ./words { money }

pub data Pasted { text: Text = "", town_mean: Text = "" }

pub data Filling { rows: List<Row>, notes: List<Text> }

// A bracket that has walkers.
data Group { entry: Entry, people: HeadCount }

// One that was typed has no line.
data TownMean { cents: Income, line: Int? }

// Fails with the first problem.
pub fn Pasted.to_rows(self) -> Filling {
  found = Table.read(@text)
  var notes = List<Text>()
  var groups = gather(found.entries, edit notes)

  passed_over = found.asides.filter(aside => aside.means.is_empty() or @has_typed_mean())
  list_names(edit notes, "Passed over", passed_over.map(aside => aside.name))
  use_town_mean(edit groups, @town_means(found.asides), edit notes)

  var rows = List<Row>()
  for id, group in groups {
    entry = group.entry
    rows.push(Row.of(id, entry.name, group.people, entry.from, entry.to, entry.mean))
  }

  Filling { rows, notes }
}

fn Pasted.has_typed_mean(self) -> Bool { not @town_mean.is_blank() }

fn Pasted.town_means(self, asides: [Aside]) -> List<TownMean> {
  if not @has_typed_mean() {
    return asides.flat_map(aside => aside.means.map(cents => TownMean { cents, line: aside.line }))
  }

  cents = read_money(@town_mean) else fail Refusal { message: "The town's mean {not_money}" }
  [TownMean { cents, line: none }]
}

// At most one bracket is open, since two would overlap.
fn use_town_mean(edit groups: List<Group>, means: [TownMean], edit notes: List<Text>) {
  given = means.first() else return
  if groups.all(group => group.total() is not none) {
    return notes.push("The town's mean wasn't used, since no open bracket lacks a mean.")
  }

  for other in means {
    if other.cents != given.cents and other.line is some(line) {
      fail refusal_at(line, "That's a second mean for the town. Type the one to use.")
    }
  }

  held = groups.filter_map(group => group.total()).sum()
  wanted = groups.sum(group => group.people) * given.cents
  purpose = "To bring the town's mean to {money(given.cents)}"
  for edit group in groups {
    if group.total() is not none { continue }
    mean = scaling.missing_mean(group.people, held, wanted)
    if misfit(group.entry, mean) is some(reason) {
      fail refusal_at(
        group.entry.line,
        "{purpose}, “{group.entry.name}” would need a mean {reason}.",
      )
    }

    group.entry.mean = mean
    notes.push("{purpose}, the mean of “{group.entry.name}” was worked out as {money(mean)}.")
  }
}

// Why an open bracket can't have this mean, if it can't.
fn misfit(entry: Entry, mean: Int) -> Text? {
  if mean < 0 { return "of less than $0, which is below its lowest income" }
  if mean < entry.from { return "of {money(mean)}, which is below its lowest income" }
  if mean > max_income { return "of {money(mean)}, which is over {money(max_income)}" }
  none
}

// What its walkers will have between them. That isn't known if it's open and lacks a mean.
fn Group.total(self) -> Int? {
  if @entry.mean is some(mean) { return @people * mean }
  spread.even_total(@people, @entry.from, try @entry.to)
}

// One of them ends where the other starts, or below that.
spec fn are_apart(a: Entry, b: Entry) -> Bool {
  (a.to is some(highest) and highest <= b.from) or (b.to is some(highest) and highest <= a.from)
}

fn gather(entries: [Entry], edit notes: List<Text>) -> List<Group> {
  // No two brackets overlap, so nobody is counted twice.
  claim if succeeds {
    every later, group in result {
      every earlier in 0..later { are_apart(result[earlier].entry, group.entry) }
    }
  }

  refuse_overlaps(entries)
  walkers = count_walkers(entries, edit notes)
  var groups = List<Group>(), left_out = List<Text>()
  for at, entry in entries {
    invariant every group in groups {
      group.entry.amount.weight() != 0 and entries[..at].has(group.entry)
    }

    if walkers[at] == 0 {
      left_out.push(entry.name)
    } else if entry.mean is some(mean) and not (entry.from <= mean <= (entry.to else mean)) {
      fail refusal_at(entry.line, "The mean income is outside the range “{entry.name}”.")
    } else {
      groups.push(Group { entry, people: walkers[at] })
    }
  }

  if groups.size > max_brackets {
    fail Refusal { message: "That's {groups.size} brackets. A town can have up to {max_brackets}." }
  }

  list_names(edit notes, "Left out, with no walkers", left_out)
  groups
}

// Fails at the first line that overlaps an earlier one.
fn refuse_overlaps(entries: [Entry]) {
  claim succeeds == every later, entry in entries {
    every earlier in 0..later { can_share_table(entries[earlier], entry) }
  }

  // These are kept lowest first, so that a long table needn't be compared pair by pair.
  var taken = List<Entry>()
  for position, entry in entries {
    invariant every j in 0..taken.size {
      every i in 0..j { taken[i].ceiling() <= taken[j].from }
    }

    invariant every earlier in entries[..position] {
      earlier.amount.weight() == 0 or taken.has(earlier)
    }

    invariant every other in taken {
      other.amount.weight() != 0 and entries[..position].has(other)
    }

    if entry.amount.weight() == 0 { continue }
    start = taken.partition_point(other => other.ceiling() <= entry.from)
    end = taken.partition_point(other => other.from < entry.ceiling())
    if start < end and taken[start..end].min_by(other => other.line) is some(earlier) {
      fail refusal_at(
        entry.line,
        "“{entry.name}” overlaps line {earlier.line}, “{earlier.name}”. "
          + "Take out subtotals and running totals.",
      )
    }

    taken.insert(start, entry)
  }
}

spec fn can_share_table(a: Entry, b: Entry) -> Bool {
  a.amount.weight() == 0 or b.amount.weight() == 0 or are_apart(a, b)
}

const nobody = "The table has nobody in it. Each bracket needs a range with a dollar sign, a tab, "
  + "and then a count or a percent."

fn count_walkers(entries: [Entry], edit notes: List<Text>) -> List<Int> {
  claim if succeeds {
    result.size == entries.size
      and every at, entry in entries { entry.amount.weight() != 0 or result[at] == 0 }
  }

  percents = entries.count(entry => entry.amount is :percent(_))
  if 0 < percents < entries.size {
    fail Refusal { message: "The table mixes counts and percents. Use one or the other." }
  }

  weights = entries.map(entry => entry.amount.weight())
  var total = 0
  for weight in weights {
    total = total.checked_add(weight)
      else fail Refusal { message: "The table's counts or percents total far too much." }
  }

  if total == 0 { fail Refusal { message: nobody } }
  if percents == 0 and total <= max_people {
    notes.push("The counts total {total.with_commas()}, and were kept.")
    return weights
  }

  if percents > 0 and not (99 <= ExactPercent.units(total) <= 101) {
    fail Refusal {
      message: "The percents total {written(ExactPercent.units(total))}, and must total from 99% to 101%.",
    }
  }

  source = if percents > 0 {
    "Percents that total {written(ExactPercent.units(total))}"
  } else {
    "The table's {total.with_commas()}"
  }

  notes.push("{source} were scaled to {scaled_people.with_commas()} walkers.")
  scaling.scale(weights)
}

// It isn't rounded, or a total that's refused could read as 99%.
fn written(percent: ExactPercent) -> Text {
  var digits = percent.text()
  while digits.ends_with("0") { digits.truncate(digits.size - 1) }
  "{digits.strip_suffix(".") else digits}%"
}

fn list_names(edit notes: List<Text>, heading: Str, names: [Text]) {
  if not names.is_empty() {
    notes.push("{heading}: {names.map(name => "“{name}”").join(", ")}.")
  }
}
