import test_tabs { BrowserTab, css, open_tab }
import ../helpers {
  editor_rows, has_shadow, households, ink, open_editor, paste_table, tabbed, two_rows,
  walker_slider,
}

with test_tabs

fn total_and_time(tab: BrowserTab) -> (Text, Text) {
  (tab.texts(css(".accounts dd"))[1], tab.texts(css(".verdict strong"))[0])
}

test "a country's percents are marched, with a tail that's worked out from its mean" {
  set_time_limit(120s)
  tab = open_editor()
  paste_table(tab, households)
  expect tab.value("Town name") == "Millbrook"
  expect editor_rows(tab) == [
    "Less than $15,000 | 740 | $0 | $15,000 | ",
    "$15,000 to $24,999 | 670 | $15,000 | $24,999 | ",
    "$25,000 to $34,999 | 690 | $25,000 | $34,999 | ",
    "$35,000 to $49,999 | 1,030 | $35,000 | $49,999 | ",
    "$50,000 to $74,999 | 1,570 | $50,000 | $74,999 | ",
    "$75,000 to $99,999 | 1,210 | $75,000 | $99,999 | ",
    "$100,000 to $149,999 | 1,700 | $100,000 | $149,999 | ",
    "$150,000 to $199,999 | 950 | $150,000 | $199,999 | ",
    "$200,000 or more | 1,440 | $200,000 | and over | $332,520.08",
  ]
  expect tab.texts(css(".notes p")) == [
    "Percents that total 100% were scaled to 10,000 walkers.",
    "Passed over: “Household income in 2023”, “Total”, “Median income (dollars)”.",
    "To bring the town's mean to $114,500, the mean of “$200,000 or more” was worked out as $332,520.08.",
  ]

  tab.click("Line them up")
  expect total_and_time(tab) == ("$1,145,000,005.20", "38:25")
  figures = tab.texts(css(".now"))
  expect (figures[2], figures[4], figures[5]) == ("$6,032,928.49", "8.4%", "0.476")
  expect has_shadow(tab, 6_032_928.0 / (1.9 * 114_500.0 + 1.03 * 6_032_928.0), ink)

  tab.type("Flat tax", "30")
  expect tab.texts(css(".setting"))[1] == "Equal dividend $34,350"
  expect total_and_time(tab).0 == "$1,145,000,005.20"
}

test "millions of tax returns are scaled, and keep their own means" {
  tab = open_editor()
  paste_table(
    tab,
    "Size of income | Returns | Mean / $1 under $50,000 | 90,000,000 | 22,000 / "
      + "$50,000 under $200,000 | 50,000,000 | 100,000 / "
      + "$200,000 under $10,000,000 | 9,960,000 | 500,000 / $10,000,000 or more | 40,000 | $30,000,000",
  )
  expect tab.texts(css(".notes p"))
    == ["The table's 150,000,000 were scaled to 10,000 walkers.", "Passed over: “Size of income”."]
  expect [1, 2, 3, 4].map(row => tab.value("People, row {row}")) == ["6,000", "3,333", "664", "3"]
  tab.click("Line them up")
  expect total_and_time(tab) == ("$887,300,000.00", "43:44")
}

test "a bracket with nobody in it is named as left out" {
  tab = open_editor()
  paste_table(tab, "Under $20,000 | 12 / $20,000 to $39,999 | 0 / $40,000 to $60,000 | 8")
  expect editor_rows(tab)
    == ["Under $20,000 | 12 | $0 | $20,000 | ", "$40,000 to $60,000 | 8 | $40,000 | $60,000 | "]
  expect tab.is_visible("Left out, with no walkers: “$20,000 to $39,999”.")
  tab.click("Line them up")
  expect total_and_time(tab) == ("$520,000.00", "36:00")
}

test "the notes say what was scaled, left out, passed over and worked out, in that order" {
  set_time_limit(120s)
  tab = open_editor()
  paste_table(
    tab,
    "Income | People / Under $10,000 | 600,000 / $10,000 to $49,999 | 1 / $50,000+ | 400,000 / "
      + "Mean income: $43,000",
  )
  expect editor_rows(tab) == [
    "Under $10,000 | 6,000 | $0 | $10,000 | ",
    "$50,000+ | 4,000 | $50,000 | and over | $100,000",
  ]
  expect tab.texts(css(".notes p")) == [
    "The table's 1,000,001 were scaled to 10,000 walkers.",
    "Left out, with no walkers: “$10,000 to $49,999”.",
    "Passed over: “Income”.",
    "To bring the town's mean to $43,000, the mean of “$50,000+” was worked out as $100,000.",
  ]
  tab.click("Line them up")
  expect total_and_time(tab) == ("$430,000,000.00", "36:00")
}

test "with no town's mean, an open row isn't lined up until it's given one" {
  tab = open_editor()
  paste_table(tab, two_rows)
  tab.click("Line them up")
  expect tab.texts(css(".alert.danger")) == ["Row 2: An open bracket needs a mean income."]
  tab.type("Mean income, row 2", "200,000")
  tab.click("Line them up")
  expect total_and_time(tab) == ("$920,000.00", "36:00")
}

test "a Mean line with no tab gives the open bracket its mean" {
  set_time_limit(120s)
  tab = open_editor()
  paste_table(tab, "{two_rows} / Mean income: $92,000")
  expect tab.value("Mean income, row 2") == "$200,000"
  tab.click("Line them up")
  expect total_and_time(tab) == ("$920,000.00", "36:00")
}

test "a town's mean that's too low is refused, and can be mended" {
  tab = open_editor()
  paste_table(tab, two_rows, town_mean: "$50,000")
  expect tab.has_text(css(".alert.danger"), "a mean of $95,000")
  tab.type("The town's mean income", "$92,000")
  tab.press("enter")
  expect tab.value("Mean income, row 2") == "$200,000" and tab.is_focused("Paste a table")
  expect tab.count(css(".alert.danger")) == 0
}

test "a refused table says why, and leaves the rows and its own text" {
  set_time_limit(120s)
  tab = open_editor()
  rows = editor_rows(tab)
  for (written, reason) in [
    ("Income | People / Under $10 | 5 / $10k to $20k | 5", "Line 3:"),
    ("Under $10 | 5 / $10 to $20 | (X)", "Line 2:"),
    ("Under $10 | 50% / $10 to $20 | 50", "mixes counts and percents"),
    ("Under $10 | 50% / $10 to $20 | 48.9%", "total 98.9%"),
    ("Total | 400", "nobody in it"),
  ] {
    paste_table(tab, written)
    expect tab.has_text(css(".alert.danger"), reason)
    expect tab.value("Your table") == tabbed(written)
    tab.click("Back to the rows")
  }

  expect rows.size == 10 and editor_rows(tab) == rows
}

test "a table asks before it replaces changed rows, but not for a changed name" {
  set_time_limit(120s)
  tab = open_editor()
  tab.type("Town name", "Ours")
  paste_table(tab, example)
  expect editor_rows(tab).size == 3 and tab.value("Town name") == "Ours"

  tab.type("People, row 1", "7")
  paste_table(tab, two_rows)
  tab.press("escape")
  tab.click("Back to the rows")
  expect tab.value("People, row 1") == "7"
  paste_table(tab, two_rows)
  tab.click("Replace")
  expect tab.value("People, row 1") == "6"
}

test "a table's missing mean is pointed out at once, and its rows count as changed" {
  set_time_limit(120s)
  tab = open_editor()
  paste_table(tab, two_rows)
  expect tab.texts(css(".alert.danger")) == ["Row 2: An open bracket needs a mean income."]
  expect tab.attribute("Mean income, row 2", "placeholder") == "Needed"
  rows = editor_rows(tab)

  paste_table(tab, "Under $10 | 5")
  expect tab.is_visible("Replace the rows that you've changed?")
  for button in ["Keep editing", "Back to the rows"] { tab.click(button) }
  expect rows.size == 2 and editor_rows(tab) == rows
}

test "straight after Start from nothing, neither a table nor Cancel asks" {
  set_time_limit(120s)
  tab = open_editor()
  for button in ["Start from nothing", "Cancel"] { tab.click(button) }
  expect tab.count(css("dialog")) == 0

  for button in ["Edit the town", "Start from nothing"] { tab.click(button) }
  paste_table(tab, "Under $10 | 5")
  expect tab.count(css("dialog")) == 1
  expect editor_rows(tab) == ["Under $10 | 5 | $0 | $10 | "]
}

test "Line them up drops a table that wasn't used, without a question" {
  set_time_limit(120s)
  tab = open_editor()
  tab.click("Paste a table")
  tab.type("Your table", "Total")
  for button in ["Back to the rows", "Line them up"] { tab.click(button) }
  expect tab.count(css("dialog")) == 0 and tab.stored(:local, "towns") is none

  for button in ["Edit the town", "Paste a table"] { tab.click(button) }
  expect tab.value("Your table") == ""
}

test "a table that hasn't been used outlasts Escape, and isn't discarded without a question" {
  set_time_limit(120s)
  tab = open_editor()
  tab.click("Paste a table")
  tab.type("Your table", "Total")
  tab.press("escape")
  tab.press("escape")
  tab.click("Keep editing")
  tab.click("Paste a table")
  expect tab.value("Your table") == "Total" and tab.is_focused("Your table")
}

test "Start from nothing clears the table and what was said of it" {
  tab = open_editor()
  paste_table(tab, example)
  tab.click("Start from nothing")
  tab.click("Discard")
  expect tab.count(css(".notes p")) == 0
  tab.click("Paste a table")
  expect tab.value("Your table") == ""
}

test "the largest table keeps every cent" {
  set_time_limit(120s)
  tab = open_editor()
  closed = List.filled_by(49, at => "${at * 18_000_000} to ${(at + 1) * 18_000_000} | 2,000 / ")
  paste_table(tab, "{closed.join("")}$900,000,000+ | 2,000 | 910,000,000.01")
  tab.click("Line them up")
  tab.type("Flat tax", "33")
  expect tab.texts(css(".accounts dd"))[..2] == ["$45,038,000,000,020.00", "$45,038,000,000,020.00"]
}

const subtotal = "$100,000 and over | 10 | $175,000 / "

const with_subtotal = "Under $50,000 | 60 / $50,000 to $99,999 | 30 / {subtotal}"
  + "$100,000 to $149,999 | 6 / $150,000 and over | 4 | $250,000"

test "a table with a subtotal is refused, and is right without it" {
  set_time_limit(120s)
  tab = open_editor()
  rows = editor_rows(tab)
  paste_table(tab, with_subtotal)
  expect tab.texts(css(".alert.danger")) == [
    "Line 4: “$100,000 to $149,999” overlaps line 3, “$100,000 and over”. "
      + "Take out subtotals and running totals.",
  ]
  expect tab.value("Your table") == tabbed(with_subtotal)
  tab.click("Back to the rows")
  expect rows.size == 10 and editor_rows(tab) == rows

  paste_table(tab, with_subtotal.replace(subtotal, ""))
  tab.click("Line them up")
  expect tab.value(walker_slider) == "100"
  expect total_and_time(tab) == ("$5,499,982.00", "37:48")
}

test "brackets may overlap if they're pasted as cells, saved or linked" {
  set_time_limit(120s)
  tab = open_editor()
  tab.click("Start from nothing")
  tab.paste(
    "People, row 1",
    tabbed(
      "60 | 0 | 50,000 / 30 | 50,000 | 99,999 / 10 | 100,000 | and over | 175,000 / "
        + "6 | 100,000 | 149,999 / 4 | 150,000 | and over | 250,000"
    ),
  )
  tab.click("Line them up")
  later = open_tab("/")
  later.type("Town", "Our town (saved)")
  for shown in [tab, later, open_tab(tab.address(), browser: "student")] {
    expect shown.value(walker_slider) == "110"
    expect total_and_time(shown) == ("$7,249,982.00", "38:10")
  }
}

test "ranges that share just an end are lined up" {
  tab = open_editor()
  paste_table(tab, "$0 to $0 | 2 / Under $10 | 5 / $10 to $20 | 5 / $20+ | 1 | 30")
  expect editor_rows(tab).size == 4
  tab.click("Line them up")
  expect (tab.value(walker_slider), total_and_time(tab).0) == ("13", "$130.00")
}
