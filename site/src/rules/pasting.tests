import ../helpers { tabbed, two_rows }
import ./census { Town }
import ./draft { Draft }

fn fill(written: Str, town_mean: Str = "") -> Filling {
  Pasted { text: tabbed(written), town_mean }.to_rows()
}

fn people(written: Str) -> List<Text> { fill(written).rows.map(row => row.people) }

fn complaint(written: Str, town_mean: Str = "") -> Text {
  _ = fill(written, town_mean: town_mean) catch refusal { return refusal.message }
  ""
}

test "percents are scaled by their own total" {
  thirds = "UNDER $10 | 33.3% / $10-$20 | 33.3% / $20–$30 | 33.3%"
  expect people(thirds) == ["3,333", "3,333", "3,334"]
  expect fill(thirds).notes == ["Percents that total 99.9% were scaled to 10,000 walkers."]
}

test "counts are kept up to 100,000, and scaled above that" {
  expect people("Under $10 | 99,999 / $10 to $20 | 1") == ["99,999", "1"]
  expect fill("Under $10 | 100,000 / $10 to $20 | 1") == Filling {
    rows: [Row { id: 0, name: "Under $10", people: "10,000", from: "$0", to: "$10" }],
    notes: [
      "The table's 100,001 were scaled to 10,000 walkers.",
      "Left out, with no walkers: “$10 to $20”.",
    ],
  }
}

test "percents have to total from 99 to 101" {
  expect complaint("Under $10 | 50% / $10 to $20 | {each("49", "51")}%") == ""
  (second, total) = each(
    ("48.9", "98.9"),
    ("48.99999999999999", "98.99999999999999"),
    ("51.01", "101.01"),
    ("150", "200"),
  )
  expect complaint("Under $10 | 50% / $10 to $20 | {second}%")
    == "The percents total {total}%, and must total from 99% to 101%."
}

test "a table is refused if it's empty, mixed or too large to add up" {
  expect complaint(each("", "Total | 400", "Under $10 | 0", "Under $10 | 0%"))
    .contains("nobody in it")
  expect complaint("Under $10 | 50% / $10 to $20 | 50").contains("mixes counts and percents")
  expect complaint("Under $10 | {Int.max_value()} / $10+ | 1").contains("far too much")
}

test "a mean outside its range refuses the table, unless that bracket is left out" {
  expect complaint("Under $10 | 5 / {each("$10 to $20 | 1 | 20.01", "$10+ | 1 | 9.99")}")
    .starts_with("Line 2: The mean income is outside")
  expect people("Under $10 | 5 / $10 to $20 | 0 | 0") == ["5"]
}

const fifty = List.filled_by(50, at => "${at} to ${at + 1} | 1 / ").join("")

test "only brackets with walkers count toward the limit" {
  expect people(fifty + "$50+ | 0").size == 50
  expect complaint(fifty + "$50+ | 1") == "That's 51 brackets. A town can have up to 50."
}

// The two lines that a table is refused for, if it's refused as overlapping.
fn overlapping_lines(written: Str, town_mean: Str = "") -> (Int, Int)? {
  (start, rest) = complaint(written, town_mean: town_mean).cut_text(" overlaps line ")
  later = try start.strip_prefix("Line ")
  (try later.cut(':').0.to_int(), try (try rest).cut(',').0.to_int())
}

test "a table is refused by the first line that overlaps an earlier one, and the first of those" {
  (written, later, earlier) = each(
    ("Under $25,000 | 50 / Under $50,000 | 80 / Under $100,000 | 100", 2, 1),
    ("Under $10 | 50% / Under $20 | 100%", 2, 1),
    ("Under $10 | 5 / $9.99 to $20 | 5", 2, 1),
    ("Income | People / $20 to $30 | 5 / Under $10 | 5 / $5 to $25 | 5", 4, 2),
    ("$5+ | 5 / $1,000,000,000+ | 5", 2, 1),
    ("$1,000,000,000+ | 5 / $1,000,000,000+ | 5", 2, 1),
    ("Under $10 | 1,000,000 / $5 to $5 | 1", 2, 1),
  )
  expect overlapping_lines(written) == (later, earlier)
}

test "a line with nobody in it overlaps nothing" {
  expect people("Under $10 | 5 / Under $20 | 0") == ["5"]
  expect people("Under $20 | 0.0% / Under $10 | 100%") == ["10,000"]
}

test "an overlap is reported after an unreadable line, and before anything else" {
  twice = "Under $10 | 5 / Under $10 | 5"
  expect complaint("{twice} / $10 to $20 | (X)").starts_with("Line 3: “(X)” isn't")
  other_fault = each(
    "$10 to $20 | 5%",
    "$10 to $20 | {Int.max_value()}",
    "$10 to $20 | 1 | 21",
    "$10+ | 1 / Mean | 90 / Mean | 95",
    "$10 to $10 | 1 / ".repeat(50),
  )
  expect overlapping_lines("{twice} / {other_fault}", town_mean: each("", "0", "92k")) == (2, 1)
}

test "the counts are refused first, then a bracket's mean, then the limit, then the town's mean" {
  expect complaint("Under $10 | 5 | 11 / $10 to $20 | 5%", town_mean: "92k")
    == "The table mixes counts and percents. Use one or the other."
  expect complaint("Under $10 | 5 | 11 / $10 to $20 | 5", town_mean: "92k")
    == "Line 1: The mean income is outside the range “Under $10”."
  expect complaint("Under $10 | 5 / $10 to $20 | 5", town_mean: "92k")
    == "The town's mean must be a sum from $0 to $1,000,000,000, such as 25,000."

  expect complaint(fifty + "$50+ | 1 | 49")
    == "Line 51: The mean income is outside the range “$50+”."
  expect complaint(fifty + "$50+ | 1", town_mean: "92k").starts_with("That's 51 brackets.")
}

// Few sums, so that ranges often share an end. A width of 3 stands for an open range.
type Start = Int where 0 <= it <= 7
type Width = Int where 0 <= it <= 3
data Line { from: Start, width: Width, has_people: Bool }

fn Line.to(self) -> Int? {
  if @width == 3 { none } else { @from + @width }
}

fn Line.starts_below_top_of(self, other: Line) -> Bool {
  other.to().map(to => @from < to) else true
}

fn first_overlap_by_hand(lines: [Line]) -> (Int, Int)? {
  for later, a in lines {
    for earlier, b in lines[..later] {
      if a.has_people and b.has_people and a.starts_below_top_of(b) and b.starts_below_top_of(a) {
        return (later + 1, earlier + 1)
      }
    }
  }

  none
}

test "a table is refused just if two lines overlap, and each line that doesn't is kept" (
  drawn: List<Line>,
) {
  // A line that's refused is taken out again, so that the table grows.
  var lines = List<Line>()
  for next in drawn[..min(drawn.size, max_brackets)] {
    lines.push(next)
    written = lines
      .map(line => {
        range = line.to().map(to => "${line.from} to ${to}") else "${line.from}+"
        "{range} | {if line.has_people { 1 } else { 0 }}"
      })
      .join(" / ")

    expected = first_overlap_by_hand(lines)
    expect overlapping_lines(written) == expected
    if expected is not none {
      _ = lines.pop()
    } else if next.has_people {
      expect people(written).size == lines.count(line => line.has_people)
    }
  }
}

test "the town's mean is the one that's typed, or else the one on a Mean line" {
  expect fill(two_rows).rows[1].mean == ""
  expect fill("{two_rows} / Median | 92,000 / Mean | (X)").rows[1].mean == ""
  expect fill("mean income | 100,000 / {two_rows}").rows[1].mean == "$220,000"

  both = fill("{two_rows} / Mean | 100,000", town_mean: "$92,000")
  expect both.rows.map(row => row.mean) == ["", "$200,000"]
  expect both.notes[1..] == [
    "Passed over: “Mean”.",
    "To bring the town's mean to $92,000, the mean of “$100,000+” was worked out as $200,000.",
  ]
}

test "a Mean line needs no tab before its sum" {
  written = "{two_rows} / {each("Mean income: $92,000", "MEAN $92,000")}"
  expect fill(written).rows[1].mean == "$200,000"
  expect complaint("{written} / Mean | 95,000").starts_with("Line 4: That's a second mean")
}

test "a Mean line with no tab is passed over if a mean is typed" {
  filled = fill("{two_rows} / Mean income: $92,000", town_mean: "$100,000")
  expect filled.rows[1].mean == "$220,000" and filled.notes.has("Passed over: “Mean income:”.")
}

test "any other Mean line with a sum in its first cell is refused by its number" {
  line = each(
    "Mean of those over $100,000 | 250,000",
    "Mean: $92,000 or $95,000",
    "Mean: $92,000 | a year",
    "Mean: $92,000 a year",
    "Mean: $92,000.",
    "Mean: $92k",
    "Mean: $92,000-95,000",
    "Means: $92,000",
    "Median: $92,000",
  )
  expect complaint("{two_rows} / {line}")
    .starts_with("Line 3: “{line.cut_text(" | ").0}” isn't a range")
}

test "a town's mean that's unclear refuses the table" {
  expect complaint(two_rows, town_mean: "92k").starts_with("The town's mean must be a sum")
  twice = "{two_rows} / Mean income | 92,000 / Mean earnings | 95,000"
  expect complaint(twice) == "Line 4: That's a second mean for the town. Type the one to use."
  expect complaint(twice, town_mean: "92,000") == ""
}

test "a town's mean may be given twice if it's the same, or if it isn't needed" {
  expect fill("{two_rows} / Mean | 92,000 / Mean income: $92,000").rows[1].mean == "$200,000"
  expect fill("Under $10 | 5 / Mean | 4 / Mean | 6").notes == [
    "The counts total 5, and were kept.",
    "The town's mean wasn't used, since no open bracket lacks a mean.",
  ]
}

test "a table is refused if its open bracket can't have the mean that it would need" {
  expect complaint(two_rows, town_mean: "$50,000")
    == "Line 2: To bring the town's mean to $50,000, “$100,000+” would need a mean of $95,000, "
      + "which is below its lowest income."
  expect fill(two_rows, town_mean: "52,000").rows[1].mean == "$100,000"
  expect complaint(two_rows, town_mean: "0").contains("less than $0")
  expect complaint(two_rows, town_mean: "1,000,000,000").contains("is over $1,000,000,000")
}

test "the town's mean isn't used unless an open bracket with walkers lacks a mean" {
  written = each("Under $10 | 5", "Under $10 | 5 / $10+ | 5 | 20", "Under $10 | 5 / $10+ | 0")
  filled = fill(written, town_mean: "30")
  expect filled.rows == fill(written).rows
  expect filled.notes.last() == "The town's mean wasn't used, since no open bracket lacks a mean."
}

test "half a cent goes up, and less goes down" {
  expect fill("$0 to $0 | 1 / $1+ | 2", town_mean: "1.01").rows[1].mean == "$1.52"
  expect fill("$0 to $0 | 1 / $1+ | 3", town_mean: "1").rows[1].mean == "$1.33"
}

test "once they're lined up, no other cent would bring the walkers nearer the town's mean" (
  crowds: (u8, u8, u8),
  to: u16,
  extra: u16,
) {
  (plain, centered, open) = (Int(crowds.0), Int(crowds.1), Int(crowds.2) + 1)
  town_mean = 100_000 + Int(extra)
  written =
    "$9 to {money(900 + Int(to))} | {plain} / $1 to $5 | {centered} | 2.07 / $5 to $9 | 3 | 7 / "
      + "$700+ | {open}"
  rows = fill(written, town_mean: money(town_mean)).rows
  parade = Town(Draft { name: "Test", rows }.to_census()).parade
  expect -open < 2 * (parade.total() - town_mean * parade.people()) <= open
}

type Piece = Int where 0 <= it <= 5

test "no mix of cells can cause a panic" (lines: List<(Piece, Piece, Piece)>, noise: Text) {
  ranges = ["$0+", "$1+", "$1,000,000,000+", "Under $1,000,000,000", "Mean", noise[..]]
  counts = ["0", "1", "99,999", "1,000,000,000", "9000000000000000000", "100%"]
  means = ["", "", "", "0", "1", "1,000,000,000"]
  var written = ""
  for (a, b, c) in lines {
    // A line that overlaps is taken out again, or few tables would get any further.
    longer = "{written}{ranges[a]} | {counts[b]} | {means[c]} / "
    if overlapping_lines(longer) is none { written = longer }
  }

  _ = Town(Draft { name: "Test", rows: fill(written).rows }.to_census()) catch _ { return }
}

test "a scaled table's rows have 10,000 walkers, each less than one from its share" (
  drawn: (u32, u32, u8, u8),
) {
  counts = [Int(drawn.0) + 100_001, Int(drawn.1), Int(drawn.2), Int(drawn.3)]
  lines = List.filled_by(counts.size, at => "${at} to ${at + 1} | {counts[at]}")
  brackets = Draft { name: "Test", rows: fill(lines.join(" / ")).rows }.to_census().brackets
  expect brackets.sum(bracket => bracket.people) == 10_000
  for at, count in counts {
    walkers = brackets
      .filter(bracket => bracket.name == "${at} to ${at + 1}")
      .sum(bracket => bracket.people)
    expect (walkers * counts.sum() - 10_000 * count).abs() < counts.sum()
  }
}
