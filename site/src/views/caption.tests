import test_tabs { css, open_tab }
import ../helpers { enter_town, walker_slider }

with test_tabs

test "the caption names whoever is at the lamp" {
  tab = open_tab("/")
  expect tab.texts(css(".caption p")) == [
    "The mill owner · $5,400,000 · walker 400 of 400",
    "This shadow is 65 times the height of the mean.",
  ]
  tab.type(walker_slider, "1")
  expect tab.texts(css(".caption p"))
    == ["Odd-jobbers · $4,125 · walker 1 of 400", "This shadow is 5% of the height of the mean."]
}

test "under a tax, the caption shows the walker's sums" {
  tab = open_tab("/")
  tab.type("Flat tax", "30")
  expect tab.texts(css(".caption p")) == [
    "The mill owner · $3,804,787.51 · walker 400 of 400",
    "$5,400,000 (the outline) − $1,620,000 tax + $24,787.50 dividend + 1 leftover cent",
  ]
  tab.type(walker_slider, "1")
  expect tab.texts(css(".caption p")) == [
    "Odd-jobbers · $27,675 · walker 1 of 400",
    "$4,125 (the outline) − $1,237.50 tax + $24,787.50 dividend",
  ]
}

test "the caption explains a missing shadow, and reads the curve for the last walker alone" {
  tab = open_tab("/")
  enter_town(tab, "Three", [("1", "0", ""), ("1", "100", ""), ("1", "300", "")])
  tab.type(walker_slider, "1")
  expect tab.texts(css(".caption .muted")) == ["With no income, this walker casts no shadow."]
  tab.type(walker_slider, "2")
  tab.click("End to end")
  expect tab.texts(css(".caption p"))
    == ["The poorest 66.7% hold 25% of the income.", "The last walker holds 75%."]
}

test "a hundred people with small incomes aren't said to hold nothing" {
  set_time_limit(120s)
  tab = open_tab("/")
  enter_town(tab, "City", [("100,000", "0", "90,000")])
  tab.type(walker_slider, "100")
  tab.click("End to end")
  expect tab.texts(css(".caption p")) == [
    "The poorest 0.1% hold <0.001% of the income.",
    "The other 99,900 of 100,000 hold >99.999%.",
  ]
}

test "someone on the mean isn't said to fall short of it, even where a float can't hold the total" {
  set_time_limit(120s)
  tab = open_tab("/")
  enter_town(tab, "Vast", [("99,999", "999,999,999.37", "")])
  expect tab.texts(css(".caption .muted")) == ["This shadow is 1.00 times the height of the mean."]
}
