import test_tabs { css, open_tab }

with test_tabs

test "the page says how late the average walker is" {
  expect open_tab("/").texts(css(".verdict p")) == [
    "51:27 of a one-hour parade",
    "That's after 343 of 400 people (85.8%) with less than the mean of $82,625.",
  ]
}
