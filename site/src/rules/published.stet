// Reads the lines of a published income table.
import unicode
import ./parade { Income, max_income }
import ./reading { read_money, read_whole }
import ./words { money }

// It has room for all the digits that a spreadsheet keeps of a share.
pub type ExactPercent = Decimal(16)

pub type Amount = count(Int) | percent(ExactPercent)

pub fn Amount.weight(self) -> Int {
  match self {
    :count(count) => count
    :percent(percent) => percent.units
  }
}

// A line that gives a bracket. With no `to`, it's open at the top.
pub data Entry { line: Int, name: Text, from: Income, to: Income?, amount: Amount, mean: Income? }
  where from <= (to else from)

// Its highest income, or if it's open, a sum that's above every income.
pub fn Entry.ceiling(self) -> Int { @to else max_income + 1 }

// An open bracket can't be marched without a mean, but a closed one can.
pub fn Entry.lacks_mean(self) -> Bool { @to is none and @mean is none }

// Any other line that isn't blank. If it starts with "Mean", `means` has the sums that are on it.
pub data Aside { line: Int, name: Text, means: List<Income> }

pub data Table { entries: List<Entry> = [], asides: List<Aside> = [] }

// Why a table can't be used.
pub data Refusal { message: Text }

// Fails at the first line that can't be read.
pub fn Table.read(text: Str) -> Table {
  var found = Table {}
  for index, line in text.lines() {
    cells = read_cells(line)
    name = cells.first_where(cell => not cell.is_empty()) else continue
    if has_sum(cells[0]) {
      found.entries.push(read_entry(index + 1, cells))
    } else {
      means = if starts_with_mean(cells[0]) {
        cells.filter_map(cell => read_money(cell))
      } else {
        []
      }

      found.asides.push(Aside { line: index + 1, name, means })
    }
  }

  found
}

pub fn refusal_at(line: Int, message: Str) -> Refusal {
  Refusal { message: "Line {line}: {message}" }
}

// A "Mean" line that's just one cell, and ends with its only sum, needs no tab before that sum.
fn read_cells(line: Str) -> List<Text> {
  cells = line.split('\t').list().map(cell => tidy(cell))
  if not starts_with_mean(cells[0]) or cells[1..].any(cell => not cell.is_empty()) { return cells }

  (label, some(ending)) = cells[0].cut_last('$') else return cells
  if is_number(ending) and not has_sum(label) { [tidy(label), "${ending}"] } else { cells }
}

fn is_number(text: Str) -> Bool {
  text.bytes.last() is some('0'..='9') and text.bytes.all(byte => byte is '0'..='9' | ',' | '.')
}

// A table that's copied from a web page often has no-break spaces, or a gap after a dollar sign.
fn tidy(cell: Str) -> Text { unicode.words(cell).list().join(" ").replace("$ ", "$") }

// A sum such as $.50 or $-5 counts, so that its line is refused and doesn't go missing.
fn has_sum(cell: Str) -> Bool {
  after_signs = cell.replace("$-", "$").replace("$.", "$").split('$').list()[1..]
  after_signs.any(rest => not rest.is_empty() and rest[0].is_digit())
}

fn starts_with_mean(cell: Str) -> Bool {
  rest = cell.lower_ascii().strip_prefix("mean") else return false
  rest.is_empty() or rest[0] is not 'a'..='z'
}

const not_a_range = "isn't a range such as “$10,000 to $19,999”, “Under $10,000” or "
  + "“$200,000 and over”, with sums up to {money(max_income)}."

fn read_entry(line: Int, cells: [Text]) -> Entry {
  if cells.size > 3 and cells[3..].any(cell => not cell.is_empty()) {
    fail refusal_at(
      line,
      "There's a fourth cell. Keep just the range, the count or percent, and the mean.",
    )
  }

  (name, second, third) = (cells[0], cells.get(1) else "", cells.get(2) else "")
  (from, to) = read_range(name.lower_ascii()) else fail refusal_at(line, "“{name}” {not_a_range}")
  if (to else from) < from {
    fail refusal_at(line, "The highest income is below the lowest.")
  }

  if second.is_empty() {
    fail refusal_at(line, "The range needs a tab, and then a count or a percent.")
  }

  amount = read_amount(second)
    else fail refusal_at(line, "“{second}” isn't a whole count, or a percent such as 7.4%.")
  mean = read_money(third)
  if mean is none and not third.is_empty() {
    fail refusal_at(line, "“{third}” isn't a mean income from $0 to {money(max_income)}.")
  }

  Entry { line, name, from, to, amount, mean }
}

fn read_range(cell: Str) -> (Income, Income?)? {
  for start in ["under ", "less than "] {
    if cell.strip_prefix(start) is some(to) { return (0, some(try read_dollars(to))) }
  }

  for ending in [" and over", " or more", "+"] {
    if cell.strip_suffix(ending) is some(from) { return (try read_dollars(from), none) }
  }

  for middle in [" to ", " under ", "–", "-"] {
    if cell.cut_text(middle) is (from, some(to)) {
      return (try read_dollars(from), some(try read_dollars(to)))
    }
  }

  none
}

fn read_dollars(text: Str) -> Income? {
  if text.trim().starts_with("$") { read_money(text) } else { none }
}

fn read_amount(cell: Str) -> Amount? {
  number = cell.strip_suffix("%") else return :count(try read_whole(cell))
  percent = try ExactPercent.read(number.trim())
  if percent < 0 { none } else { :percent(percent) }
}
