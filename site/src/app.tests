// The page as a whole, with towns at its limits and people who press anything.
import test_tabs { css, open_tab, wait }
import ./helpers { crimson, enter_town, has_shadow, open_editor, open_phone, paste_table }

with test_tabs

test "README.md's example runs as it's shown" {
  set_time_limit(120s)
  tab = open_editor()
  tab.type("Town name", "Room 12")
  paste_table(tab, "Under $40,000 | 6 / $100,000 and over | 4 / Mean income: $92,000")
  expect tab.value("Mean income, row 2") == "$200,000"
  tab.click("Line them up")
  expect tab.texts(css(".verdict p")) == [
    "36:00 of a one-hour parade",
    "That's after 6 of 10 people (60%) with less than the mean of $92,000.",
  ]

  tab.type("Flat tax", "50")
  expect tab.texts(css(".caption p")) == [
    "$100,000 and over · $246,000.01 · walker 10 of 10",
    "$400,000 (the outline) − $200,000 tax + $46,000 dividend + 1 leftover cent",
  ]
  expect tab.texts(css(".accounts dd"))[..2] == ["$920,000.00", "$920,000.00"]
  tab.click("End to end")
  expect tab.name_of(css("canvas")).starts_with("The shadows make a curve.")
  expect tab.texts(css("[aria-label=Town] option:checked")) == ["Room 12 (saved)"]
}

test "a town of one, or one with no income, can be marched, taxed and laid end to end" {
  (people, income) = each(("1", "50"), ("1", "0"), ("9", "0"))
  tab = open_tab("/")
  tab.set_frame_rate(2)
  enter_town(tab, "Edge", [(people, income, "")])
  tab.click("Start the parade")
  wait(1s)
  tab.press_in("Equal dividend", "end")
  tab.type("Flat tax", "50")
  tab.click("End to end")
  wait(4s)
  expect tab.texts(css(".verdict strong")) == ["0:00"]
  expect tab.texts(css(".accounts div"))[1] == "Total after ${income}.00"
}

test "the largest town with the tallest giant keeps every cent, and shows the giant whole" {
  set_time_limit(120s)
  tab = open_tab("/")
  enter_town(tab, "Vast", [("99,999", "0.01", ""), ("1", "1,000,000,000", "")])
  expect has_shadow(tab, 1.0 / 1.03, crimson)
  tab.type("Flat tax", "100")
  expect tab.texts(css(".accounts dd"))
    == ["$1,000,000,999.99", "$1,000,000,999.99", "$1,000,000,999.99", "99,999", "99,999", "1"]
}

test "when all is shared, the average walker is the first with a leftover cent" {
  tab = open_tab("/")
  enter_town(tab, "Thirds", [("2", "0", ""), ("1", "2", "")])
  tab.type("Flat tax", "100")
  expect tab.texts(css(".verdict strong")) == ["20:00"]
  expect tab.has_text(css(".moral"), "Only those with a leftover cent reach it.")
}

test "when rounding moves the average walker, the page says so" {
  tab = open_tab("/")
  enter_town(tab, "Pennies", [
    ("3", "0", ""), ("1", "0.11", ""), ("1", "0.17", ""), ("3", "0.20", ""),
  ])
  expect tab.texts(css(".verdict strong")) == ["22:30"]

  // The walker who has the mean of 11 cents pays 2, and gets 1 back.
  tab.type("Flat tax", "10")
  expect tab.texts(css(".verdict strong")) == ["30:00"]
  expect tab.has_text(css(".moral"), "Rounding to cents")
}

test "the page fits a phone, even with the longest name and the largest sums" {
  set_time_limit(120s)
  tab = open_tab("/")
  tab.resize(360, 740)
  enter_town(tab, "W".repeat(40), [("100,000", "900,000,000", "1,000,000,000")])
  tab.type("Flat tax", "33")
  expect not tab.overflows_horizontally(css("html, .panel"))
}

// The controls are read from the page, so that one that's added later is tried too.
test "from 320 pixels wide up, every control is whole and inside its panel" {
  set_time_limit(120s)
  tab = if each(true, false) { open_phone() } else { open_tab("/") }
  for width in List.filled_by(11, step => 320 + 8 * step) + [640, 641, 1024, 1025, 1920] {
    tab.resize(width, 900)
    expect (width, tab.overflows_horizontally(css("html, .panel, button"))) == (width, false)
    for name in [".theater", ".policy", ".figures"] {
      panel = tab.bounding_box(css(name))
      for box in tab.bounding_boxes(css("{name} :is(button, input, select, label)")) {
        is_inside = panel.x <= box.x and box.x + box.width <= panel.x + panel.width
        expect (width, name, is_inside) == (width, name, true)
      }
    }
  }
}

test "on a short laptop screen, the parade can be started without scrolling" {
  tab = open_tab("/")
  tab.resize(1366, 650)
  button = tab.bounding_box("Start the parade")
  expect button.y + button.height < 650.0
}

test "nothing that's pressed at random breaks the page" {
  set_time_limit(120s)
  tab = open_tab("/")
  tab.set_frame_rate(2)
  tab.run_random_steps(80)
}
