import test_tabs { css, open_tab }
import ../helpers { enter_eight, enter_town, walker_slider }

with test_tabs

test "the tax sets the dividend, and the total stays the same" {
  tab = open_tab("/")
  tab.type("Flat tax", "30")
  expect tab.texts(css(".setting")) == ["Flat tax 30%", "Equal dividend $24,787.50"]
  expect tab.value("Equal dividend") == "50"
  expect tab.texts(css(".accounts div")) == [
    "Total before $33,050,000.00",
    "Total after $33,050,000.00",
    "Tax collected $9,915,001.53",
    "Leftover cents 153",
    "People who gain 343",
    "People who lose 57",
  ]
  expect tab.has_text(css(".moral"), "at the same time")
}

test "the dividend sets the tax" {
  tab = open_tab("/")
  tab.type("Equal dividend", "20")
  expect tab.texts(css(".setting")) == ["Flat tax 12.1%", "Equal dividend $10,000"]
  expect tab.value("Flat tax") == "12"
  tab.press_in("Equal dividend", "right")
  expect tab.texts(css(".setting")) == ["Flat tax 12.7%", "Equal dividend $10,500"]
}

test "the end of either slider makes everyone equal, and its start undoes that" {
  tab = open_tab("/")
  slider = each("Flat tax", "Equal dividend")
  tab.press_in(slider, "end")
  expect tab.texts(css(".setting")) == ["Flat tax 100%", "Equal dividend $82,625"]
  expect tab.texts(css(".verdict strong")) == ["0:00"]
  tab.press_in(slider, "home")
  expect tab.texts(css(".setting")) == ["Flat tax 0%", "Equal dividend $0"]
  expect tab.texts(css(".verdict strong")) == ["51:27"]
}

test "the dividend's last notch shares everything, even if the mean is just over a round sum" {
  tab = open_tab("/")
  enter_eight(tab)
  tab.press_in("Equal dividend", "end")
  expect tab.texts(css(".setting")) == ["Flat tax 100%", "Equal dividend $100"]
  expect tab.texts(css(".accounts dd")) == ["$800.06", "$800.06", "$800.06", "6", "6", "2"]
}

test "the page keeps every cent of sums that are too large for a JavaScript number" {
  set_time_limit(120s)
  tab = open_tab("/")
  enter_town(tab, "Vast", [("99,999", "999,999,999.37", ""), ("1", "1,000,000,000", "")])
  tab.type("Flat tax", "93")
  expect tab.texts(css(".accounts dd"))[..4]
    == ["$99,999,999,937,000.63", "$99,999,999,937,000.63", "$92,999,999,942,000.58", "58"]
}

test "the tax can be raised to 100% from a dividend that takes nearly all" {
  tab = open_tab("/")
  tab.type("Equal dividend", "165")
  tab.press_in("Flat tax", "end")
  expect tab.texts(css(".setting")) == ["Flat tax 100%", "Equal dividend $82,625"]
}

test "the dividend can be raised to the mean from a tax that takes nearly all" {
  tab = open_tab("/")
  enter_town(tab, "Ten", [("10", "0", "90,000")])
  tab.type("Flat tax", "99")
  tab.press_in("Equal dividend", "end")
  expect tab.texts(css(".setting")) == ["Flat tax 100%", "Equal dividend $45,000"]
}

const toward_the_mean = "Shadows move toward the mean without crossing it, so the average walker arrives at the same time."

const one_stray = " The rounding leaves 1 person slightly further from the mean than they began."

test "the note owns up to rounding that takes someone further from the mean, and only then" {
  tab = open_tab("/")
  enter_town(tab, "Four", [("1", "0", ""), ("1", "100.11", ""), ("2", "150.17", "")])
  tab.type("Flat tax", "10")
  tab.type(walker_slider, "2")
  expect tab.texts(css(".caption strong, .verdict strong")) == ["Bracket 2 · $100.10", "30:00"]
  expect tab.texts(css(".moral")) == [toward_the_mean + one_stray]

  enter_town(tab, "Two", [("1", "100", ""), ("1", "300", "")])
  tab.type("Flat tax", "10")
  expect tab.texts(css(".now"))[..2] == ["$110", "$290"]
  expect tab.texts(css(".moral")) == [toward_the_mean]
}

test "the note owns up to it when everything is shared, too" {
  tab = open_tab("/")

  // The mean is $100.004, and the fourth walker gets a leftover cent.
  enter_town(tab, "Five", [("4", "100", ""), ("1", "100.02", "")])
  tab.type("Flat tax", "100")
  expect tab.texts(css(".moral"))[0].ends_with("reach it." + one_stray)
}
