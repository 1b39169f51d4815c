import test_tabs { css, open_tab }

with test_tabs

test "the caption names whoever is at the lamp" {
  tab = open_tab("/")
  expect tab.texts(css(".caption p")) == [
    "The mill owner · $5,400,000 · walker 400 of 400",
    "This shadow is 65 times the height of the mean.",
  ]
  tab.type("Walker at the lamp", "1")
  expect tab.texts(css(".caption p"))
    == ["Odd-jobbers · $4,125 · walker 1 of 400", "This shadow is 5% of the height of the mean."]
}

test "under a tax, the caption shows the walker's sums" {
  tab = open_tab("/")
  tab.type("Flat tax", "30")
  expect tab.texts(css(".caption p")) == [
    "The mill owner · $3,804,787.51 · walker 400 of 400",
    "$5,400,000 (the outline) − $1,620,000 tax + $24,787.50 dividend + 1 leftover cent",
  ]
  tab.type("Walker at the lamp", "1")
  expect tab.texts(css(".caption p")) == [
    "Odd-jobbers · $27,675 · walker 1 of 400",
    "$4,125 (the outline) − $1,237.50 tax + $24,787.50 dividend",
  ]
}
