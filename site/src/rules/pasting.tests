// A table is written here with " | " for a tab, and " / " for a new line.
fn fill(written: Str) -> Filling {
  Pasted { text: written.replace(" | ", "\t").replace(" / ", "\n") }.to_rows()
}

fn people(written: Str) -> List<Text> { fill(written).rows.map(row => row.people) }

fn complaint(written: Str) -> Text {
  _ = fill(written) catch problem { return problem.message }
  ""
}

test "percents are scaled by their own total" {
  thirds = "UNDER $10 | 33.3% / $10-$20 | 33.3% / $20–$30 | 33.3%"
  expect people(thirds) == ["3,333", "3,333", "3,334"]
  expect fill(thirds).notes == ["Percents that total 99.9% were scaled to 10,000 walkers."]
}

test "counts are kept up to 100,000, and scaled above that" {
  expect people("Under $10 | 99,999 / $10 to $20 | 1") == ["99,999", "1"]
  expect fill("Under $10 | 100,000 / $10 to $20 | 1") == Filling {
    rows: [Row { id: 0, name: "Under $10", people: "10,000", from: "$0", to: "$10" }],
    notes: [
      "The table's 100,001 were scaled to 10,000 walkers.",
      "Left out, with no walkers: “$10 to $20”.",
    ],
  }
}

test "percents have to total from 99 to 101" {
  expect complaint("Under $10 | 50% / $10 to $20 | {each("49", "51")}%") == ""
  (second, total) = each(
    ("48.9", "98.9"),
    ("48.99999999999999", "98.99999999999999"),
    ("51.01", "101.01"),
    ("150", "200"),
  )
  expect complaint("Under $10 | 50% / $10 to $20 | {second}%")
    == "The percents total {total}%, and must total from 99% to 101%."
}

test "a table is refused if it's empty, mixed or too large to add up" {
  expect complaint(each("", "Total | 400", "Under $10 | 0", "Under $10 | 0%"))
    .contains("nobody in it")
  expect complaint("Under $10 | 50% / $10 to $20 | 50").contains("mixes counts and percents")
  expect complaint("Under $10 | {Int.max_value()} / $10+ | 1").contains("far too much")
}

test "a mean outside its range refuses the table, unless that bracket is left out" {
  expect complaint("Under $10 | 5 / {each("$10 to $20 | 1 | 20.01", "$10+ | 1 | 9.99")}")
    .starts_with("Line 2: The mean income is outside")
  expect people("Under $10 | 5 / $10 to $20 | 0 | 0") == ["5"]
}

test "only brackets with walkers count toward the limit" {
  fifty = "Under $10 | 1 / ".repeat(50)
  expect people(fifty + "$10+ | 0").size == 50
  expect complaint(fifty + "$10+ | 1") == "That's 51 brackets. A town can have up to 50."
}
