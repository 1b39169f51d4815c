// Ways for the page tests to read the canvas, and to enter a town.
import test_tabs { BrowserTab, TestColor, css }

pub const ink = TestColor { r: 0x17, g: 0x10, b: 0x29, a: 255 }
pub const crimson = TestColor { r: 0xb3, g: 0x12, b: 0x3f, a: 255 }

// The colors a few pixels below and above a point of the street. It's `height` above the ground and
// `left` of the lamp, as shares of the room that there is for shadows.
pub fn colors_around(tab: BrowserTab, height: F64, left: F64 = 0.0) -> (TestColor, TestColor) {
  box = tab.bounding_box(css("canvas"))
  (ground, room) = (box.height - 68.0, box.height - 92.0)
  (x, y) = (box.width * 0.7 - left * room, ground - height * room)
  (tab.color_at(css("canvas"), x, y + 3.0), tab.color_at(css("canvas"), x, y - 3.0))
}

// Whether a shadow of this color ends at that point.
pub fn has_shadow(tab: BrowserTab, height: F64, color: TestColor, left: F64 = 0.0) -> Bool {
  (below, above) = colors_around(tab, height, left: left)
  below == color and above != color
}

pub fn plot_color(tab: BrowserTab, people: F64, income: F64) -> TestColor {
  box = tab.bounding_box(css("canvas"))
  height = box.height - 92.0
  (x, y) = (56.0 + people * (box.width - 56.0 - 0.12 * height), 36.0 + (1.0 - income) * height)
  tab.color_at(css("canvas"), x, y)
}

// Each bracket is a head count, a lowest income and a highest.
pub fn enter_town(tab: BrowserTab, name: Str, brackets: [(Str, Str, Str)]) {
  tab.click("Edit the town")
  tab.click("Start from nothing")
  tab.type("Town name", name)
  for position, (people, from, to) in brackets {
    if position > 0 { tab.click("Add a bracket") }
    tab.type("People, row {position + 1}", people)
    tab.type("Lowest income, row {position + 1}", from)
    tab.type("Highest income, row {position + 1}", to)
  }

  tab.click("Line them up")
}
