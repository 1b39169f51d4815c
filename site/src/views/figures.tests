import test_tabs { BrowserTab, css, open_tab }
import ../helpers { editor_rows, open_editor }

with test_tabs

test "a half tax takes each figure halfway to equality" {
  tab = open_tab("/")
  untaxed: List<Text> = ["$4,125", "$36,530.77", "$5,400,000", "13.3%", "35.2%", "0.647"]
  expect tab.texts(css(".now")) == untaxed

  tab.type("Flat tax", "50")
  expect tab.texts(css(".now"))
    == ["$43,375", "$59,577.88", "$2,741,312.51", "31.7%", "18.1%", "0.323"]
  expect tab.texts(css(".was")) == untaxed.map(figure => "was {figure}")
}

test "the table shows what each bracket gains or loses" {
  tab = open_tab("/")
  tab.type("Town", "Upside Downs")
  tab.type("Flat tax", "50")

  // The mean is $73,200.
  expect tab.texts(css(".figures tbody tr")).filter(row => not row.is_empty()) == [
    "Stable hands 6 $6,000.00 $39,600.00 +$33,600.00 10.8%",
    "Horse breeders 24 $90,000.00 $81,600.00 −$8,400.00 89.2%",
  ]
}

test "the table's headings are clear of its edges" {
  tab = open_tab("/")
  box = tab.bounding_box(css(".figures table"))
  (first, last) = (tab.bounding_box("Bracket"), tab.bounding_box("Share after"))
  expect first.x > box.x + 4.0 and last.x + last.width < box.x + box.width - 4.0
}

fn expect_the_open_town(tab: BrowserTab) {
  expect tab.texts(css(".verdict strong")) == ["36:00"]
  expect tab.texts(css(".accounts div"))[1] == "Total after $920,000.00"
  expect tab.texts(css(".now"))[..3] == ["$20,000", "$20,000", "$400,000"]
  expect tab.texts(css(".estimates"))
    == ["The incomes in “Few” are estimated from the bracket's mean, since it's open at the top."]
  tab.click("Edit the town")
  expect editor_rows(tab)
    == ["Many | 6 | $20,000 |  | ", "Few | 4 | $100,000 | and over | $200,000"]
  expect tab.is_checked("And over, row 2") and not tab.is_checked("And over, row 1")
}

test "an open bracket's incomes are called estimates, on a new visit and by a link too" {
  set_time_limit(120s)
  tab = open_editor()
  tab.click("Start from nothing")
  tab.paste("Bracket, row 1", "Many\t6\t20,000\nFew\t4\t100,000\t\t200,000")
  tab.click("And over, row 2")
  tab.click("Line them up")
  expect_the_open_town(tab)
  expect_the_open_town(open_tab(tab.address(), browser: "student"))

  later = open_tab("/")
  expect later.texts(css(".verdict strong")) == ["51:27"]
  expect not later.has_text(css("main"), "estimate")
  later.type("Town", "Our town (saved)")
  expect_the_open_town(later)
}
