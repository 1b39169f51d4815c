// Turns a published table into the editor's rows, and says what it did to get them.
import ./census { HeadCount, max_brackets }
import ./draft { Row }
import ./overlaps { are_apart, can_share_table, refuse_overlaps }
import ./parade { Income, max_income }
import ./published { Aside, Entry, Refusal, Table, refusal_at }
import ./reading { not_money, read_money }
import ./scaling
import ./spread
import ./tally { count_walkers }
import ./words { money }

pub data Pasted { text: Text = "", town_mean: Text = "" }

pub data Filling { rows: List<Row>, notes: List<Text> }

// A bracket that has walkers.
data Group { entry: Entry, people: HeadCount }

// One that was typed has no line.
data TownMean { cents: Income, line: Int? }

// A table is refused by the first of these steps that finds a fault.
pub fn Pasted.to_rows(self) -> Filling {
  found = Table.read(@text)
  refuse_overlaps(found.entries)
  counted = count_walkers(found.entries)
  var groups = gather(found.entries, counted.walkers)
  refuse_means_out_of_range(groups)
  refuse_too_many(groups)
  means = @town_means(found.asides)
  mean_note = use_town_mean(edit groups, means)

  notes = [
    some(counted.note),
    left_out_note(found.entries, counted.walkers),
    @passed_over_note(found.asides),
    mean_note,
  ]
  Filling { rows: rows_of(groups), notes: notes.filter_map(note => note) }
}

fn gather(entries: [Entry], walkers: [Int]) -> List<Group> {
  proved require every later, entry in entries {
    every earlier in 0..later { can_share_table(entries[earlier], entry) }
  }

  proved require walkers.size == entries.size
    and every at, entry in entries { entry.amount.weight() != 0 or walkers[at] == 0 }

  // No two brackets overlap, so nobody is counted twice.
  claim every later, group in result {
    every earlier in 0..later { are_apart(result[earlier].entry, group.entry) }
  }

  var groups = List<Group>()
  for at, entry in entries {
    invariant every group in groups {
      group.entry.amount.weight() != 0 and entries[..at].has(group.entry)
    }

    if walkers[at] != 0 { groups.push(Group { entry, people: walkers[at] }) }
  }

  groups
}

fn refuse_means_out_of_range(groups: [Group]) {
  for group in groups {
    entry = group.entry
    if entry.mean is some(mean) and not (entry.from <= mean <= (entry.to else mean)) {
      fail refusal_at(entry.line, "The mean income is outside the range “{entry.name}”.")
    }
  }
}

fn refuse_too_many(groups: [Group]) {
  if groups.size > max_brackets {
    fail Refusal { message: "That's {groups.size} brackets. A town can have up to {max_brackets}." }
  }
}

fn Pasted.has_typed_mean(self) -> Bool { not @town_mean.is_blank() }

// A mean that's typed takes the place of any in the table.
fn Pasted.town_means(self, asides: [Aside]) -> List<TownMean> {
  if not @has_typed_mean() {
    return asides.flat_map(aside => aside.means.map(cents => TownMean { cents, line: aside.line }))
  }

  cents = read_money(@town_mean) else fail Refusal { message: "The town's mean {not_money}" }
  [TownMean { cents, line: none }]
}

// Gives the open bracket a mean if it lacks one. Only one can be open, since two would overlap.
// If the town has a mean, it returns a note of what came of that.
fn use_town_mean(edit groups: List<Group>, means: [TownMean]) -> Text? {
  town_mean = (try means.first()).cents
  open = groups.find_where(group => group.entry.lacks_mean())
    else return "The town's mean wasn't used, since no open bracket lacks a mean."
  refuse_other_means(means, town_mean)

  held = groups.filter(group => not group.entry.lacks_mean()).sum(group => group.total())
  wanted = groups.sum(group => group.people) * town_mean
  mean = scaling.missing_mean(groups[open].people, held, wanted)

  edit entry = groups[open].entry
  purpose = "To bring the town's mean to {money(town_mean)}"
  if misfit(entry, mean) is some(reason) {
    fail refusal_at(entry.line, "{purpose}, “{entry.name}” would need a mean {reason}.")
  }

  entry.mean = mean
  "{purpose}, the mean of “{entry.name}” was worked out as {money(mean)}."
}

fn refuse_other_means(means: [TownMean], first: Income) {
  for other in means {
    if other.cents != first and other.line is some(line) {
      fail refusal_at(line, "That's a second mean for the town. Type the one to use.")
    }
  }
}

// What its walkers will have between them.
fn Group.total(self) -> Int {
  if @entry.mean is some(mean) { return @people * mean }
  to = @entry.to else panic("a bracket that lacks a mean has no total yet")
  spread.even_total(@people, @entry.from, to)
}

// Why an open bracket can't have this mean, if it can't.
fn misfit(entry: Entry, mean: Int) -> Text? {
  if mean < 0 { return "of less than $0, which is below its lowest income" }
  if mean < entry.from { return "of {money(mean)}, which is below its lowest income" }
  if mean > max_income { return "of {money(mean)}, which is over {money(max_income)}" }
  none
}

fn left_out_note(entries: [Entry], walkers: [Int]) -> Text? {
  var names = List<Text>()
  for at, entry in entries {
    if walkers[at] == 0 { names.push(entry.name) }
  }

  list_names("Left out, with no walkers", names)
}

fn Pasted.passed_over_note(self, asides: [Aside]) -> Text? {
  passed_over = asides.filter(aside => aside.means.is_empty() or @has_typed_mean())
  list_names("Passed over", passed_over.map(aside => aside.name))
}

fn list_names(heading: Str, names: [Text]) -> Text? {
  if names.is_empty() { return none }
  "{heading}: {names.map(name => "“{name}”").join(", ")}."
}

fn rows_of(groups: [Group]) -> List<Row> {
  List.filled_by(groups.size, id => {
    entry = groups[id].entry
    Row.of(id, entry.name, groups[id].people, entry.from, entry.to, entry.mean)
  })
}
