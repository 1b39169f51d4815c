import test_tabs { css, open_tab }

with test_tabs

test "a half tax takes each figure halfway to equality" {
  tab = open_tab("/")
  untaxed: List<Text> = ["$4,125", "$36,530.77", "$5,400,000", "13.3%", "35.2%", "0.647"]
  expect tab.texts(css(".now")) == untaxed

  tab.type("Flat tax", "50")
  expect tab.texts(css(".now"))
    == ["$43,375", "$59,577.88", "$2,741,312.51", "31.7%", "18.1%", "0.323"]
  expect tab.texts(css(".was")) == untaxed.map(figure => "was {figure}")
}

test "the table shows what each bracket gains or loses" {
  tab = open_tab("/")
  tab.type("Town", "Upside Downs")
  tab.type("Flat tax", "50")

  // The mean is $73,200.
  expect tab.texts(css(".figures tbody tr")).filter(row => not row.is_empty()) == [
    "Stable hands 6 $6,000.00 $39,600.00 +$33,600.00 10.8%",
    "Horse breeders 24 $90,000.00 $81,600.00 −$8,400.00 89.2%",
  ]
}

test "the table's headings are clear of its edges" {
  tab = open_tab("/")
  box = tab.bounding_box(css(".figures table"))
  (first, last) = (tab.bounding_box("Bracket"), tab.bounding_box("Share after"))
  expect first.x > box.x + 4.0 and last.x + last.width < box.x + box.width - 4.0
}
