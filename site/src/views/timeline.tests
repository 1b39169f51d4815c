import test_tabs { BrowserTab, css, open_tab, wait }
import ../helpers { enter_eight, open_phone, open_still_tab, walker_slider }

with test_tabs

test "the parade runs from the poorest to the richest, and stops" {
  tab = open_tab("/")
  tab.set_frame_rate(4)
  tab.type("Pace", "Hurry")
  tab.click("Start the parade")
  expect tab.texts(css(".clock")) == ["0:00 of 60:00"]
  wait(40s)
  expect tab.value(walker_slider) == "400" and tab.is_visible("Start the parade")
  expect tab.texts(css(".clock")) == ["59:51 of 60:00"]
}

test "a paused parade stays put, and goes on from there" {
  tab = open_tab("/")
  tab.set_frame_rate(4)
  tab.type(walker_slider, "100")
  tab.click("March on")
  wait(2s)
  tab.click("Pause")
  paused = tab.value(walker_slider).to_int() else 0
  expect 108 <= paused <= 112
  wait(2s)
  expect tab.value(walker_slider) == "{paused}"
}

test "each stop goes to its walker" {
  tab = open_tab("/")
  tab.set_frame_rate(4)
  for (stop, number) in [
    ("Poorest", "1"), ("Average", "344"), ("Middle", "201"), ("Richest", "400"),
  ] {
    tab.click(stop)
    wait(3s)
    expect tab.value(walker_slider) == number
  }
}

test "the slider interrupts a march or a glide" {
  tab = open_tab("/")
  tab.set_frame_rate(4)
  tab.click(each("Start the parade", "Poorest"))
  wait(1s)
  tab.type(walker_slider, "77")
  wait(3s)
  expect tab.value(walker_slider) == "77" and tab.is_visible("March on")
}

test "someone who prefers less motion goes straight to a stop" {
  tab = open_still_tab()
  tab.click("Middle")
  expect tab.value(walker_slider) == "201"
}

fn marked_places(tab: BrowserTab, last_place: F64) -> List<F64> {
  track = tab.bounding_box(css(".track"))
  marks = tab.bounding_boxes(css(".track i"))
  marks.map(mark => ((mark.x + mark.width / 2.0 - track.x) / track.width * last_place).round())
}

test "the middle and the average walker are marked along the slider" {
  expect marked_places(open_tab("/"), 399.0) == [200.0, 343.0]
}

test "when a full tax moves the average walker, the stop and the mark follow the verdict" {
  tab = open_still_tab()
  enter_eight(tab)
  tab.type("Flat tax", "100")
  expect marked_places(tab, 7.0) == [4.0, 2.0]
  expect tab.bounding_box(css(".track .average")).x < tab.bounding_box(css(".track .middle")).x

  tab.click("Average")
  expect tab.value(walker_slider) == "3"
  expect tab.texts(css(".clock strong, .verdict strong")) == ["15:00", "15:00"]
}

test "on a narrow screen, the four stops are whole, inside their panel and easy to tap" {
  set_time_limit(120s)
  (width, is_touch) = (each(320, 344, 375), each(true, false))
  tab = if is_touch { open_phone(width: width, height: 568) } else { open_tab("/") }
  tab.resize(width, 568)
  panel = tab.bounding_box(css(".theater"))
  for stop in ["Poorest", "Middle", "Average", "Richest"] {
    box = tab.bounding_box(stop)
    expect panel.x <= box.x and box.x + box.width <= panel.x + panel.width
    expect not tab.overflows_horizontally(stop)
    expect box.height >= if is_touch { 44.0 } else { 32.0 }
  }

  tab.set_reduced_motion(true)
  for (stop, number) in [("Middle", "201"), ("Richest", "400")] {
    tab.tap(stop)
    expect tab.value(walker_slider) == number
  }
}
