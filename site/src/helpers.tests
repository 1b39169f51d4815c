// What the tests share: ways to open the page, to read the canvas, and to enter a town or a table.
import test_tabs { BrowserTab, TestColor, css, open_blank_tab, open_tab }
import ./drawing/lettering { Lettering }
import ./drawing/pen { Pen }

pub const walker_slider = "Walker at the lamp"

// The stops are reached at once, and so is the curve.
pub fn open_still_tab() -> BrowserTab {
  tab = open_tab("/")
  tab.set_reduced_motion(true)
  tab
}

pub fn open_editor() -> BrowserTab {
  tab = open_tab("/")
  tab.click("Edit the town")
  tab
}

pub fn open_phone(width: Int = 375, height: Int = 667, has_touch: Bool = true) -> BrowserTab {
  tab = open_blank_tab()
  if has_touch { tab.add_touch_screen() }
  tab.resize(width, height)
  tab.visit("/")
  tab
}

pub const ink = TestColor { r: 0x17, g: 0x10, b: 0x29, a: 255 }
pub const crimson = TestColor { r: 0xb3, g: 0x12, b: 0x3f, a: 255 }

// In pixels, how far down a canvas the ground is, and the room that's over it for shadows. The
// tests have their own numbers for these, so that a slip in the page's would show.
pub fn ground_and_room(canvas_height: F64) -> (F64, F64) {
  (canvas_height - 68.0, canvas_height - 92.0)
}

// The point of the street that's `height` above the ground and `left` of the lamp, as shares of the
// room that there is for shadows.
pub fn street_point(tab: BrowserTab, height: F64, left: F64 = 0.0) -> (F64, F64) {
  box = tab.bounding_box(css("canvas"))
  (ground, room) = ground_and_room(box.height)
  (box.width * 0.7 - left * room, ground - height * room)
}

// The colors a few pixels below and above that point.
pub fn colors_around(tab: BrowserTab, height: F64, left: F64 = 0.0) -> (TestColor, TestColor) {
  (x, y) = street_point(tab, height, left: left)
  (tab.color_at(css("canvas"), x, y + 3.0), tab.color_at(css("canvas"), x, y - 3.0))
}

// Whether a shadow of this color ends at that point.
pub fn has_shadow(tab: BrowserTab, height: F64, color: TestColor, left: F64 = 0.0) -> Bool {
  (below, above) = colors_around(tab, height, left: left)
  below == color and above != color
}

pub fn plot_point(tab: BrowserTab, people: F64, income: F64) -> (F64, F64) {
  box = tab.bounding_box(css("canvas"))
  height = box.height - 132.0
  (56.0 + people * (box.width - 56.0 - 0.12 * height), 36.0 + (1.0 - income) * height)
}

pub fn plot_color(tab: BrowserTab, people: F64, income: F64) -> TestColor {
  (x, y) = plot_point(tab, people, income)
  tab.color_at(css("canvas"), x, y)
}

pub data Unpainted {}

pub Unpainted is Lettering {
  fn write(self, _pen: Pen, _text: Str, _x: F64, _y: F64, _width: F64) {}
}

pub data Label { text: Text, x: F64, y: F64, width: F64 }

pub fn texts(labels: [Label]) -> List<Text> { labels.map(label => label.text) }

// What the page writes on the canvas during a step. The test needs `with Lettering = Unpainted {}`.
pub fn written_by(step: fn()) -> List<Label> {
  earlier = Lettering.write.calls.size
  step()
  Lettering.write.calls[earlier..].map(call => Label {
    text: call.args.text,
    x: call.args.x,
    y: call.args.y,
    width: call.args.width,
  })
}

// Each bracket is a head count, a lowest income and a highest.
pub fn enter_town(tab: BrowserTab, name: Str, brackets: [(Str, Str, Str)]) {
  tab.click("Edit the town")
  tab.click("Start from nothing")
  tab.type("Town name", name)
  for position, (people, from, to) in brackets {
    if position > 0 { tab.click("Add a bracket") }
    tab.type("People, row {position + 1}", people)
    tab.type("Lowest income, row {position + 1}", from)
    tab.type("Highest income, row {position + 1}", to)
  }

  tab.click("Line them up")
}

// Six people with nothing, and two with $400.03. Counting from 0, the middle walker is at place 4
// and the average one at 6. A full tax leaves six cents over, which makes place 2 the average one.
pub fn enter_eight(tab: BrowserTab) {
  enter_town(tab, "Eight", [("6", "0", ""), ("2", "400.03", "")])
}

// What's in each of the editor's rows, with " | " between the fields.
pub fn editor_rows(tab: BrowserTab) -> List<Text> {
  labels = ["Bracket", "People", "Lowest income", "Highest income", "Mean income"]
  List.filled_by(tab.count(css("input[aria-label^=Bracket]")), position => {
    labels.map(label => tab.value("{label}, row {position + 1}")).join(" | ")
  })
}

// A table is written here with " | " for a tab, and " / " for a new line.
pub fn tabbed(written: Str) -> Text { written.replace(" | ", "\t").replace(" / ", "\n") }

// Its open bracket has no mean.
pub const two_rows = "Under $40,000 | 6 / $100,000+ | 4"

pub const households = """
  Household income in 2023 | Estimate
  Total | 131,000,000
  Less than $15,000 | 7.4%
  $15,000 to $24,999 | 6.7%
  $25,000 to $34,999 | 6.9%
  $35,000 to $49,999 | 10.3%
  $50,000 to $74,999 | 15.7%
  $75,000 to $99,999 | 12.1%
  $100,000 to $149,999 | 17.0%
  $150,000 to $199,999 | 9.5%
  $200,000 or more | 14.4%
  Median income (dollars) | 81,000
  Mean income (dollars) | 114,500
  """

pub fn paste_table(tab: BrowserTab, written: Str, town_mean: Str = "") {
  tab.click("Paste a table")
  tab.type("Your table", "")
  tab.paste("Your table", tabbed(written))
  tab.type("The town's mean income", town_mean)
  tab.click("Use this table")
}
