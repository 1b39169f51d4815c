// The room for shadows stands for 1.9 times the mean, which is $82,625 in Millbrook, plus 1.03
// times the income that's at the lamp.
import test_tabs { BrowserTab, css, open_tab, wait }
import ../helpers {
  colors_around, crimson, enter_town, has_shadow, ink, street_point, walker_slider,
}

with test_tabs

test "a shadow is as tall as its income" {
  tab = open_tab("/")
  tab.type(walker_slider, "201")
  expect has_shadow(tab, 36_531.0 / 194_614.0, ink)
}

test "the average walker's shadow is the marked one" {
  tab = open_tab("/")
  tab.type(walker_slider, "343")
  expect has_shadow(tab, 82_444.0 / 241_905.0, ink)
  tab.type(walker_slider, "344")
  expect has_shadow(tab, 83_600.0 / 243_096.0, crimson)
}

test "the last giants are drawn whole, and to one scale" {
  tab = open_tab("/")
  tab.type(walker_slider, "400")
  million = 1.0 / 5.719
  expect has_shadow(tab, 5.4 * million, ink)
  expect has_shadow(tab, 3.2 * million, ink, left: 0.3 * (2.7 + 1.6) * million)
  expect has_shadow(tab, 2.0 * million, ink, left: 0.3 * (2.7 + 3.2 + 1.0) * million)
}

test "a tax shortens a giant and lengthens the poor, while the camera stays put" {
  tab = open_tab("/")
  tab.type("Flat tax", "50")
  expect has_shadow(tab, 2.741 / 5.719, ink)
  tab.type(walker_slider, "1")
  expect has_shadow(tab, 43_375.0 / 161_236.0, ink)
}

test "a dividend lengthens the poor as a tax does" {
  tab = open_tab("/")
  tab.type(walker_slider, "1")

  // A dividend of $40,000 costs this walker $1,997 of their $4,125.
  tab.type("Equal dividend", "80")
  expect has_shadow(tab, 42_128.0 / 161_236.0, ink)
}

test "another town of the same size is painted afresh" {
  tab = open_tab("/")
  enter_town(tab, "Level", [("400", "100", "")])
  expect has_shadow(tab, 100.0 / 293.0, ink)
}

test "a taxed giant leaves a pale outline at the old height" {
  tab = open_tab("/")
  tab.type("Flat tax", "50")
  (below, above) = colors_around(tab, 5.4 / 5.719)
  expect below.b > above.b + 10
}

test "the mark goes to the first walker once a full tax has made all equal" {
  tab = open_tab("/")
  tab.type("Flat tax", "100")
  tab.type(walker_slider, "1")
  expect has_shadow(tab, 82_625.0 / 161_236.0, crimson)
}

// How red the sky is, added up over a strip that's to the right of the last giant.
fn sky_brightness(tab: BrowserTab) -> Int {
  List.filled_by(25, step => colors_around(tab, 0.28 + 0.02 * F64(step), left: -0.35).0.r).sum()
}

test "the giants darken the clouds, until a tax brings them down" {
  tab = open_tab("/")
  shaded = sky_brightness(tab)
  tab.type("Flat tax", "90")
  expect sky_brightness(tab) > shaded + 100
}

// The line is dashed and may fall between two rows of pixels, so this looks at a small patch.
fn least_green(tab: BrowserTab, y: F64) -> Int {
  greens = List.filled_by(
    20,
    at => tab.color_at(css("canvas"), F64(560 + at / 2), y - 0.5 + F64(at % 2)).g,
  )
  greens.min() else 0
}

test "the crimson line is at the height of the mean" {
  tab = open_tab("/")
  tab.type(walker_slider, "1")
  y = street_point(tab, 82_625.0 / 161_236.0).1
  expect least_green(tab, y) < least_green(tab, y - 4.0) - 40
}

test "the ruler's pale lines are at the heights of round sums" {
  tab = open_tab("/")
  for millions in 3..=5 {
    y = street_point(tab, F64(millions) / 5.719).1
    greens = [-3.0, -0.5, 0.5].map(down => tab.color_at(css("canvas"), 3.0, y + down).g)
    expect max(greens[1], greens[2]) > greens[0] + 10
  }
}

test "dragging the street pulls the line back, and it stays where it's let go" {
  tab = open_tab("/")
  tab.point_at(css("canvas"), 100.0, 200.0)
  tab.pointer_down()
  tab.point_at(css("canvas"), 260.0, 200.0)
  tab.pointer_up()
  tab.point_at(css("canvas"), 600.0, 200.0)
  expect tab.value(walker_slider) == "397"
}

test "a touch that's interrupted leaves a walker fully lit at the lamp" {
  tab = open_tab("/")
  tab.set_frame_rate(10)
  tab.finger_down(css("canvas"), 100.0, 200.0)
  tab.finger_move(css("canvas"), 168.0, 200.0)
  tab.cancel_touch()
  wait(1s)
  expect tab.value(walker_slider) == "399"
  expect has_shadow(tab, 3.2 / 3.453, ink)
}

test "a click on the curve reads it there, and a drag past its edge stops at the poorest" {
  tab = open_tab("/")
  tab.click("End to end")
  box = tab.bounding_box(css("canvas"))
  tab.point_at(css("canvas"), Plot((box.width, box.height)).point(0.75, 0.0).0, 200.0)
  tab.pointer_down()
  tab.pointer_up()
  expect tab.texts(css(".caption strong")) == ["The poorest 75% hold 27.3% of the income."]
  tab.pointer_down()
  tab.point_at(css("canvas"), 2.0, 200.0)
  expect tab.value(walker_slider) == "1"
}

test "the picture is sharpened when the window moves to a finer screen" {
  tab = open_tab("/")
  width = tab.bounding_box(css("canvas")).width.round()
  tab.resize(1280, 800, pixel_ratio: 2.0)
  wait(1s)
  expect tab.attribute(css("canvas"), "width")?.to_float() == 2.0 * width
}

test "after each change of screen, the picture is painted with a pixel for each of the screen's" {
  set_time_limit(120s)
  tab = open_tab("/")
  for (width, height) in [(1280, 800), (1280, 700), (390, 700)] {
    for ratio in [1.0, 3.0, 1.1, 2.0, 1.0] {
      tab.resize(width, height, pixel_ratio: ratio)
      wait(1s)
      box = tab.bounding_box(css("canvas"))
      for (side, length) in [("width", box.width), ("height", box.height)] {
        expect tab.attribute(css("canvas"), side)?.to_float() == (length.round() * ratio).round()
      }

      expect has_shadow(tab, 5.4 / 5.719, ink)
    }
  }
}
