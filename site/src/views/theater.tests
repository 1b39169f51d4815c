import test_tabs { TestColor, css, open_tab, wait }
import ../helpers { crimson, enter_town, has_shadow, ink, plot_color }

with test_tabs

const cream = TestColor { r: 0xff, g: 0xf1, b: 0xd6, a: 255 }
const white = TestColor { r: 255, g: 255, b: 255, a: 255 }

test "the shadows lie down along the curve of who holds what" {
  tab = open_tab("/")
  tab.set_frame_rate(4)
  tab.click("End to end")
  wait(4s)
  expect plot_color(tab, 0.5, 0.1335) == ink
  expect plot_color(tab, 0.75, 0.2729) == ink
  expect plot_color(tab, 0.8587, 0.3617) == crimson

  tab.type("Walker at the lamp", "200")
  expect tab.texts(css(".caption p"))
    == ["The poorest 50% hold 13.3% of the income.", "The other 200 of 400 hold 86.7%."]
}

test "a half tax lifts the curve halfway to equality, and leaves the old one in white" {
  tab = open_tab("/")
  tab.set_reduced_motion(true)
  tab.click("End to end")
  tab.type("Flat tax", "50")
  expect plot_color(tab, 0.5, 0.3167) == ink
  expect plot_color(tab, 0.5, 0.1335) == white
  expect tab.name_of(css("canvas")).ends_with("hold 11.6%, 13.1%, 14.4%, 16.5%, 44.5%")
}

test "leaving while the shadows lie down goes back to the street" {
  tab = open_tab("/")
  tab.set_frame_rate(4)
  tab.click("End to end")
  wait(1s)
  tab.click("Past the lamp")
  wait(1s)
  expect has_shadow(tab, 5.4 / 5.719, ink)
}

test "the dot and the caption read the taxed curve at the same walker" {
  tab = open_tab("/")
  tab.set_reduced_motion(true)
  enter_town(tab, "Four", [("3", "0", ""), ("1", "400", "")])
  tab.click("End to end")
  tab.type("Flat tax", "50")
  tab.type("Walker at the lamp", "2")
  expect plot_color(tab, 0.5, 0.25) == cream
  expect tab.texts(css(".caption strong")) == ["The poorest 50% hold 25% of the income."]
}
