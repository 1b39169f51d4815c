import test_tabs { BrowserTab, TestColor, css, open_tab, wait }
import ../drawing/lettering { Lettering }
import ../helpers {
  Unpainted, crimson, enter_eight, enter_town, has_shadow, ink, open_still_tab, plot_color,
  plot_point, texts, walker_slider, written_by,
}

with test_tabs

const cream = TestColor { r: 0xff, g: 0xf1, b: 0xd6, a: 255 }
const white = TestColor { r: 255, g: 255, b: 255, a: 255 }

test "the shadows lie down along the curve of who holds what" {
  tab = open_tab("/")
  tab.set_frame_rate(4)
  tab.click("End to end")
  wait(4s)
  expect plot_color(tab, 0.5, 0.1335) == ink
  expect plot_color(tab, 0.75, 0.2729) == ink
  expect plot_color(tab, 0.8587, 0.3617) == crimson

  tab.type(walker_slider, "200")
  expect tab.texts(css(".caption p"))
    == ["The poorest 50% hold 13.3% of the income.", "The other 200 of 400 hold 86.7%."]
}

test "a half tax lifts the curve halfway to equality, and leaves the old one in white" {
  tab = open_still_tab()
  tab.click("End to end")
  tab.type("Flat tax", "50")
  expect plot_color(tab, 0.5, 0.3167) == ink
  expect plot_color(tab, 0.5, 0.1335) == white
  expect tab.name_of(css("canvas")).ends_with("hold 11.6%, 13.1%, 14.4%, 16.5%, 44.5%")
}

test "leaving while the shadows lie down goes back to the street" {
  tab = open_tab("/")
  tab.set_frame_rate(4)
  tab.click("End to end")
  wait(1s)
  tab.click("Past the lamp")
  wait(1s)
  expect has_shadow(tab, 5.4 / 5.719, ink)
}

test "the dot and the caption read the taxed curve at the same walker" {
  tab = open_still_tab()
  enter_town(tab, "Four", [("3", "0", ""), ("1", "400", "")])
  tab.click("End to end")
  tab.type("Flat tax", "50")
  tab.type(walker_slider, "2")
  expect plot_color(tab, 0.5, 0.25) == cream
  expect tab.texts(css(".caption strong")) == ["The poorest 50% hold 25% of the income."]
}

test "end to end, the average walker's shadow is the only crimson one" {
  tab = open_still_tab()
  enter_eight(tab)
  tab.click("End to end")

  // Each is read at the chest, which is clear of the crimson dot at the waist.
  expect [plot_color(tab, 6.7 / 8.0, 0.35), plot_color(tab, 7.7 / 8.0, 0.85)] == [crimson, ink]
  tab.type("Flat tax", "100")
  chests = List.filled_by(8, place => (F64(place) + 0.7) / 8.0)
  expect chests.map(chest => plot_color(tab, chest, chest))
    == [ink, ink, crimson, ink, ink, ink, ink, ink]
}

test "on a crowd's curve, the dot and the tag go to whoever is average after the tax" {
  tab = open_still_tab()
  enter_town(tab, "Hundred", [("99", "0", ""), ("1", "100.30", "")])
  tab.click("End to end")
  tab.type("Flat tax", "100")

  // The last 30 walkers get a leftover cent.
  expect plot_color(tab, 0.705, 0.705) == crimson
  (x, y) = plot_point(tab, 0.705, 0.705)
  expect tab.color_at(css("canvas"), x - 70.0, y - 66.0) == crimson
}

test "end to end, the average walker's shadow is crimson even if it's only a stroke" {
  tab = open_still_tab()
  enter_town(tab, "Fifty", [("25", "100", ""), ("25", "100.02", "")])
  tab.click("End to end")

  // Each is read at the neck, which is clear of the crimson dot.
  necks = [23.85, 25.85, 26.85].map(place => place / 50.0)
  expect necks.map(neck => plot_color(tab, neck, neck)) == [ink, crimson, ink]
}

// The dot and the tag only come once the shadows have lain down, so here the color is the only
// mark.
test "while the shadows stand, the average walker's shows crimson in a crowd of any size" {
  set_time_limit(120s)
  tab = open_tab("/")
  for (third, richest) in [
    (2, 100), (20, 100), (100, 100), (50, 8000), (400, 200), (30_000, 8000),
  ] {
    enter_town(tab, "Town {third}", [
      ("{2 * third}", "10", ""),
      ("{third}", "100", ""),
      ("1", "{richest}", ""),
    ])
    tab.click("End to end")
    along = (2.0 * F64(third) + 0.5) / (3.0 * F64(third) + 1.0)
    chest = 70.0 / F64(richest)
    expect (third, plot_color(tab, along, chest)) == (third, crimson)
    tab.click("Past the lamp")
  }
}

// The poorer half's share, the richest 1%'s, the Gini coefficient, and each bracket's share.
fn share_figures(tab: BrowserTab) -> List<Text> {
  tab.texts(css(".now"))[3..]
    + tab.texts(css(".figures td:last-child")).filter(cell => not cell.is_empty())
}

test "a town with no income has no curve or shares, and one cent brings them back" {
  tab = open_still_tab()
  enter_town(tab, "Nothing", [("10", "0", "")])
  tab.click("End to end")
  tab.type(walker_slider, "5")
  expect tab.texts(css(".caption strong")) == ["There's no income to share out."]
  expect tab.name_of(css("canvas")) == "An empty plot, since there's no income to share out"
  expect plot_color(tab, 0.37, 0.37) != ink
  expect share_figures(tab) == ["—", "—", "—", "—"]
  expect tab.texts(css(".verdict strong")) == ["0:00"]

  enter_town(tab, "A cent", [("9", "0", ""), ("1", "0.01", "")])
  expect tab.name_of(css("canvas")).ends_with("hold 0%, 0%, 0%, 0%, 100%")
  expect plot_color(tab, 0.97, 0.7) == crimson
  expect share_figures(tab) == ["0%", "10%", "0.900", "0%", "100%"]
  expect tab.texts(css(".verdict strong")) == ["54:00"]
}

// Whether each part of the page shows a share of income, for an equal town that's end to end.
fn signs_of_income(tab: BrowserTab, people: Int, labels: [Text]) -> List<Bool> {
  chest = (F64(people / 2) + 0.7) / F64(people)
  caption = tab.texts(css(".caption"))[0]
  share_figures(tab).map(figure => figure != "—") + [
    [ink, crimson].has(plot_color(tab, chest, chest)),
    caption.contains("%") or caption.contains("curve"),
    tab.name_of(css("canvas")).contains("%"),
    labels.any(text => text.contains("fifth")),
    labels.has("The average walker"),
  ]
}

test "there are shares and a curve exactly when there's income" with Lettering = Unpainted {} {
  set_time_limit(120s)
  income = each("0", "0.01")
  tab = open_still_tab()
  tab.click("End to end")
  for (brackets, each_has) in [(1, 1), (2, 3), (1, 2000)] {
    people = brackets * each_has
    head_count = "{each_has}"
    enter_town(tab, "Town {people}", List.filled(brackets, (head_count[..], income[..], "")))
    for (stop, tax) in [("Poorest", "100"), ("Richest", "50"), ("Poorest", "0")] {
      tab.click(stop)
      labels = texts(written_by(() => tab.type("Flat tax", tax)))
      signs = signs_of_income(tab, people, labels)
      expect signs == List.filled(signs.size, income != "0")
    }
  }
}

// The color at a point of the shadow that lies from `feet` to `head`. It's `along` that, and
// `across` to one side, as shares of the shadow's length.
fn color_on(
  tab: BrowserTab,
  feet: (F64, F64),
  head: (F64, F64),
  along: F64,
  across: F64,
) -> TestColor {
  (dx, dy) = (head.0 - feet.0, head.1 - feet.1)
  tab.color_at(css("canvas"), feet.0 + along * dx - across * dy, feet.1 + along * dy + across * dx)
}

test "a small town's shadows lie from one point of the curve to the next, shaped like people" {
  set_time_limit(120s)
  tab = open_still_tab()
  tab.resize(1366, 768, pixel_ratio: 2.0)
  enter_town(tab, "Thirty", [("6", "1", ""), ("24", "100", "")])
  tab.click("End to end")

  // One lies almost flat, and the other is well up the slope. The town has $2,406.
  for (place, ahead, income) in [(3.0, 3.0, 1.0), (16.0, 1006.0, 100.0)] {
    feet = plot_point(tab, place / 30.0, ahead / 2406.0)
    head = plot_point(tab, (place + 1.0) / 30.0, (ahead + income) / 2406.0)
    for (part, along, across, is_dark) in [
      ("crown", 0.96, 0.0, true), ("past the crown", 1.04, 0.0, false),
      ("beside the neck", 0.73, 0.15, false), ("left arm", 0.6, -0.18, true),
      ("right arm", 0.6, 0.18, true), ("foot", 0.05, 0.16, true),
      ("past the foot", -0.04, 0.18, false),
    ] {
      expect (part, color_on(tab, feet, head, along, across) == ink) == (part, is_dark)
    }
  }
}
