fn complaint(text: Str) -> Text {
  _ = Table.read(text) catch refusal { return refusal.message }
  ""
}

test "each way of writing a range is read, in any letter case, with its ends as printed" (
  a: Income,
  b: Income,
) {
  (low, high) = (min(a, b), max(a, b))
  ways: List<(Text, Income, Income?)> = [
    ("{money(low)} to {money(high)}", low, high),
    ("{money(low)}–{money(high)}", low, high),
    ("{money(low)}-{money(high)}", low, high),
    ("{money(low)} - {money(high)}", low, high),
    ("{money(low)} under {money(high)}", low, high),
    ("Under {money(high)}", 0, high),
    ("Less than {money(high)}", 0, high),
    ("{money(low)} and over", low, none),
    ("{money(low)} or more", low, none),
    ("{money(low)}+", low, none),
  ]
  for (written, from, to) in ways {
    for name in [written, written.upper_ascii(), written.lower_ascii()] {
      expect Table.read("{name}\t5").entries
        == [Entry { line: 1, name, from, to, amount: :count(5), mean: none }]
    }
  }
}

test "odd spaces, blank lines, empty cells and Windows line endings do no harm" {
  expect Table.read("\r\n  $ 1\u{a0}to  $9 \t 7.4 % \t$ 5.50\t\t \r\n\t\r\n") == Table {
    entries: [
      Entry { line: 2, name: "$1 to $9", from: 100, to: 900, amount: :percent(7.4), mean: 550 },
    ],
  }
}

test "a line with no sum in its first cell is set aside, whatever else is on it" {
  found = Table.read(
    "Income ($)\ta\tb\tc\n\tEstimate\nMedian\t$81,000\nMEAN:\t\t$9\nMeans-tested\t4\nMean\t(X)"
  )
  expect found.entries.is_empty()
  expect found.asides.map(aside => aside.name)
    == ["Income ($)", "Estimate", "Median", "MEAN:", "Means-tested", "Mean"]
  expect found.asides.flat_map(aside => aside.means) == [900]
}

test "any other line that can't be read is refused by its number" {
  line = each(
    "$10k to $20k\t5",
    "$10 to 20\t5",
    "$20 to $10\t5",
    "$10\t5",
    "$.50 to $.99\t5",
    "$-5 or more\t5",
    "Over $10\t5",
    "$1 to $1,000,000,001\t5",
    "$10 to $20",
    "$10 to $20 5",
    "$10 to $20\t\t5",
    "$10 to $20\t(X)",
    "$10 to $20\t2.5",
    "$10 to $20\t-5",
    "$10 to $20\t-5%",
    "$10 to $20\t7,4%",
    "$10 to $20\t5\t(X)",
    "$10 to $20\t5\t15\t1",
    "$10 to $20\t5\t\t\t15",
  )
  expect complaint("Income\tPeople\n\nUnder $10\t5\n{line}").starts_with("Line 4: ")
}

test "a Mean line that ends with its only sum reads just as it would with a tab" (cents: Size) {
  within = cents % (max_income + 1)
  for label in ["Mean", "MEAN:", " mean income -", "Mean, 2023 ($):", "Mean in US"] {
    for sum in [money(within), words.exact_money(within), "$ {within / 100}", money(cents)] {
      for (gap, ending) in [(" ", ""), ("", " "), ("\u{a0}", "\t\t\r\n")] {
        expect Table.read("{label}{gap}{sum}{ending}") == Table.read("{label}\t{sum}{ending}")
      }
    }

    expect Table.read("{label} {money(within)}").asides.map(aside => aside.means) == [[within]]
  }
}
