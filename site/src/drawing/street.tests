// Compares the street's pixels with a plain model of where each shadow should end.
import test_tabs { BrowserTab, TestColor, css, open_blank_tab, open_tab }
import ../helpers {
  Unpainted, colors_around, enter_eight, has_shadow, ink, street_point, walker_slider,
}
import ../rules/census { Census, Town }
import ../rules/towns
import ./lettering { Lettering }

with test_tabs
with Lettering = Unpainted {}

// The top of each shadow when the last walker is at the lamp. It takes no notice of odd cents.
fn heads(tab: BrowserTab, incomes: [Int], percent: Int) -> List<(F64, F64)> {
  (lamp_x, ground) = street_point(tab, 0.0)
  (mean, richest) = (F64(incomes.sum()) / F64(incomes.size), F64(incomes[incomes.size - 1]))
  scale = (ground - street_point(tab, 1.0).1) / (1.9 * mean + 1.03 * richest)

  var found = List<(F64, F64)>(), right = lamp_x + 0.15 * richest * scale
  for income in incomes.reversed() {
    lane = 0.3 * max(F64(income), mean) * scale
    taxed = F64(income) + (mean - F64(income)) * F64(percent) / 100.0
    found.push((right - lane / 2.0, ground - taxed * scale))
    right -= lane
  }

  found.reversed()
}

fn incomes_in(town: Census) -> List<Int> { Town(town).parade.incomes.map(income => Int(income)) }

const eight: List<Int> = [0, 0, 0, 0, 0, 0, 40_003, 40_003]
const pink = TestColor { r: 0xff, g: 0x6b, b: 0x8b, a: 255 }

// On this screen, even a bar that's half a CSS pixel wide fills some pixels completely.
fn open_sharp_tab() -> BrowserTab {
  tab = open_blank_tab()
  tab.resize(1280, 800, pixel_ratio: 4.0)
  tab.visit("/")
  tab
}

fn pixel(tab: BrowserTab, x: F64, y: F64) -> TestColor { tab.color_at(css("canvas"), x, y) }

// Ink and crimson both have far less green than the lamplight behind them.
fn is_shadow(color: TestColor) -> Bool { color.g < 40 }

test "in the opening picture, every shadow is within a pixel of its height, however narrow" {
  set_time_limit(120s)
  percent = each(0, 50)
  tab = open_sharp_tab()
  tab.type("Flat tax", "{percent}")
  mean_y = street_point(tab, 82_625.0 / 5_718_988.0).1
  in_sight = heads(tab, incomes_in(towns.millbrook), percent).filter(head => head.0 > 1.0)
  expect in_sight.size > 150

  // The mean's line is crimson too, so one that's in the way is stepped over.
  wrong = in_sight.filter(((x, y)) => {
    above = if (y - 1.0 - mean_y).abs() < 1.0 { mean_y - 1.0 } else { y - 1.0 }
    not is_shadow(pixel(tab, x, y + 1.0)) or is_shadow(pixel(tab, x, above))
  })

  expect wrong == []
}

// The pointer is a pixel wide, and may fall across two.
fn has_pointer(tab: BrowserTab, head: (F64, F64)) -> Bool {
  greens = [-0.5, 0.5, -3.0, 3.0].map(aside => pixel(tab, head.0 + aside, head.1 - 15.0).g)
  min(greens[0], greens[1]) < min(greens[2], greens[3]) - 30
}

fn has_tag(tab: BrowserTab, head: (F64, F64)) -> Bool {
  [-45.0, 0.0, 45.0].all(aside => pixel(tab, head.0 + aside, head.1 - 46.0) == helpers.crimson)
}

test "the average walker alone has the crimson shadow, the pink coat and the tag's pointer" {
  set_time_limit(120s)
  (percent, average) = each((0, 6), (100, 2))
  tab = open_tab("/")
  enter_eight(tab)
  tab.type("Flat tax", "{percent}")
  tops = heads(tab, eight, percent)
  expect tops.filter(((x, y)) => pixel(tab, x, y + 4.0) == helpers.crimson) == [tops[average]]
  expect tops.filter(head => has_pointer(tab, head)) == [tops[average]]
  expect has_tag(tab, tops[average])

  (lamp_x, ground) = street_point(tab, 0.0)
  expect tops.filter(((x, _)) => pixel(tab, lamp_x + 0.95 * (x - lamp_x), ground + 16.0) == pink)
    == [tops[average]]
}

test "the average walker is still marked in a crowd that's too dense for figures" {
  set_time_limit(120s)
  name = each("Millbrook", "Unicorn Valley")
  town = towns.samples.first_where(sample => sample.name == name) else panic("it's a sample")
  tab = open_sharp_tab()
  tab.type("Town", name)
  head = heads(tab, incomes_in(town), 0)[Town(town).parade.average_walker()]
  expect has_pointer(tab, head) and has_tag(tab, head)

  (lamp_x, ground) = street_point(tab, 0.0)
  expect pixel(tab, lamp_x + 0.95 * (head.0 - lamp_x), ground + 11.0) == pink
}

test "under a distant hold, the average walker is marked in the dense crowd that's still waiting" {
  set_time_limit(120s)
  tab = open_sharp_tab()
  tab.type("Town", "Unicorn Valley")
  tab.click("Hold the camera")
  tab.type(walker_slider, "7001")

  // The held scale is that of the opening picture, so the walkers are as far apart as they are
  // there.
  town =
    towns.samples.first_where(sample => sample.name == "Unicorn Valley") else panic("it's a sample")
  tops = heads(tab, incomes_in(town), 0)
  behind = tops[Town(town).parade.average_walker()].0 - tops[7000].0
  (lamp_x, ground) = street_point(tab, 0.0)
  expect pixel(tab, lamp_x + 0.95 * behind, ground + 11.0) == pink
}

test "a giant casts no shadow until the camera has room for it" {
  tab = open_tab("/")
  enter_eight(tab)
  tab.type(walker_slider, "6")

  // The room stands for $190, and the giant who is next waits $75 to the right of the lamp.
  expect not is_shadow(colors_around(tab, 0.99, left: -75.0 / 190.0).0)
  tab.type(walker_slider, "7")
  expect has_shadow(tab, 400.0 / 602.0, helpers.crimson)
}

test "a giant who is only half lit already has their full height" {
  tab = open_tab("/")
  tab.point_at(css("canvas"), 100.0, 200.0)
  tab.pointer_down()
  tab.point_at(css("canvas"), 112.5, 200.0)

  // That's a quarter of the way back from the mill owner to the heiress.
  (below, above) = colors_around(tab, 5.4 / 5.719, left: -0.25 * 0.3 * (2.7 + 1.6) / 5.719)
  expect ink.r + 30 < below.r < above.r - 30
}

test "the giant is still whole once the window has shrunk to a phone's" {
  tab = open_tab("/")
  tab.resize(390, 700, pixel_ratio: 2.0)
  expect has_shadow(tab, 5.4 / 5.719, ink)
}

test "someone who gains has a pale outline inside their shadow, at the old height" {
  tab = open_tab("/")
  tab.type("Flat tax", "50")
  tab.type(walker_slider, "201")
  (below, above) = colors_around(tab, 36_531.0 / 194_614.0)
  expect above == ink and below.r > ink.r + 20
}
