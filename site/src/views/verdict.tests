import test_tabs { css, open_tab }
import ../helpers { enter_town }

with test_tabs

test "the page says how late the average walker is" {
  expect open_tab("/").texts(css(".verdict p")) == [
    "51:27 of a one-hour parade",
    "That's after 343 of 400 people (85.8%) with less than the mean of $82,625.",
  ]
}

test "when everything is shared, a late arrival is put down to leftover cents" {
  tab = open_tab("/")
  enter_town(tab, "Four", [("2", "10,000", ""), ("1", "30,000", ""), ("1", "30,000.01", "")])
  expect tab.texts(css(".verdict p")) == [
    "30:00 of a one-hour parade",
    "That's after 2 of 4 people (50%) with less than the mean of about $20,000.",
  ]

  // The dividend's last notch is 101, but at $20,000 the taxes already round up to everything.
  (slider, notch) = each(("Flat tax", "100"), ("Equal dividend", "101"), ("Equal dividend", "100"))
  tab.type(slider, notch)
  expect tab.texts(css(".verdict p")) == [
    "45:00 of a one-hour parade",
    "Everyone is within a cent of the mean of about $20,000, so only leftover cents set the time.",
  ]
}

test "when everything is shared with no cent left over, the first walker has the mean" {
  tab = open_tab("/")
  tab.type("Flat tax", "100")
  expect tab.texts(css(".verdict p")) == [
    "0:00 of a one-hour parade",
    "Everyone has exactly the mean of $82,625, so the first walker reaches it.",
  ]
}
