import ./towns

fn complaint(rows: List<Row>) -> Text {
  _ = Draft { name: "Test", rows }.to_census() catch problem { return problem.message }
  ""
}

test "a town that's opened and saved is unchanged" (seed: Int) {
  for town in towns.samples + [towns.invent(seed)] { expect Draft.of(town).to_census() == town }
}

test "blank rows are passed over, and blank names and upper ends are filled in" {
  draft = Draft { name: " ", rows: [Row { id: 0 }, Row { id: 1, people: "3", from: "5" }] }
  bracket = Bracket { name: "Bracket 2", people: 3, from: 500, to: 500 }
  expect draft.to_census() == Census { name: "Our town", brackets: [bracket] }
}

test "each mistake is named" {
  good = Row { id: 0, people: "60,000", from: "5" }
  expect complaint([good]) == ""
  expect complaint([]).starts_with("A parade needs at least one person.")
  expect complaint([good, good]).starts_with("That's 120,000 people.")
  expect complaint([good, Row { ..good, people: "2.5" }]).starts_with("Row 2: People must be")
  expect complaint([Row { ..good, people: "100001" }]).starts_with("Row 1: A town holds up to")
  expect complaint([Row { ..good, from: "" }]).starts_with("Row 1: The lowest income must be")
  expect complaint([Row { ..good, to: "4" }]) == "Row 1: The highest income is below the lowest."
  expect complaint([Row { ..good, name: "é".repeat(41) }]).starts_with("Row 1: The name can have")
  expect complaint(List.filled(50, Row { ..good, people: "1" })) == ""
  expect complaint(List.filled(51, Row { ..good, people: "1" })).ends_with("up to 50 brackets.")
}

test "nothing that's typed can cause a panic" (rows: List<Row>) { _ = complaint(rows) }

test "a mean has to be a sum inside the range" {
  row = Row { id: 0, people: "4", from: "5", to: "100" }
  expect complaint([Row { ..row, mean: each("5", "100") }]) == ""
  expect complaint([Row { ..row, mean: each("4.99", "100.01") }])
    == "Row 1: The mean income must be from $5 to $100."
  expect complaint([Row { ..row, to: "", mean: "6" }])
    == "Row 1: The mean income must be from $5 to $5."
  expect complaint([Row { ..row, mean: "9k" }]).starts_with("Row 1: The mean income must be a sum")
  expect complaint([row, Row { id: 1, mean: "9" }]).starts_with("Row 2: People must be")
}

test "an open bracket needs a mean, a lowest income above $0, and room for its richest" {
  row = Row { id: 0, people: "16", from: "100,000,000", to: " And Over", mean: "200,000,000" }

  // With 25, the richest has exactly $1 billion.
  expect complaint([Row { ..row, people: each("16", "25") }]) == ""
  expect complaint([Row { ..row, people: "26" }]).starts_with("Row 1: The richest would have")
  expect complaint([Row { ..row, people: "100" }])
    == "Row 1: The richest would have $2,000,000,000, and nobody can have more than $1,000,000,000."
  expect complaint([Row { ..row, from: "0" }])
    == "Row 1: An open bracket needs a lowest income above $0."
  expect complaint([Row { ..row, mean: "" }]) == "Row 1: An open bracket needs a mean income."
  expect complaint([Row { ..row, mean: "99,999,999.99" }])
    == "Row 1: The mean income is below the lowest."
}

test "any row of sums is refused, or makes a town that opens and saves unchanged" (
  people: HeadCount,
  from: Income,
  to: Income?,
  mean: Income?,
) {
  row = Row {
    id: 0,
    people: "{people}",
    from: money(from),
    to: to.map(cents => money(cents)) else and_over,
    mean: mean.map(cents => money(cents)) else "",
  }

  town = Draft { name: "Test", rows: [row] }.to_census() catch _ { return }
  expect town.brackets == [Bracket { name: "Bracket 1", people, from, to, mean }]
  expect Draft.of(town).to_census() == town
}
