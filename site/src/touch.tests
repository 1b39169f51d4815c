import test_tabs { BrowserTab, becomes_true, css, wait }
import ./helpers { open_phone, plot_point, walker_slider }

with test_tabs

// Takes a finger from the middle of a target through these offsets, and lifts it. Returns whether
// the page scrolled.
fn swipe(tab: BrowserTab, target: Str, offsets: [(F64, F64)]) -> Bool {
  box = tab.bounding_box(target)
  (x, y) = (box.width / 2.0, box.height / 2.0)
  tab.finger_down(target, x, y)
  top = tab.bounding_box(css("main")).y
  for (right, down) in offsets { tab.finger_move(target, x + right, y + down) }
  tab.finger_up()
  tab.bounding_box(css("main")).y != top
}

fn walker(tab: BrowserTab) -> Int {
  tab.value(walker_slider).to_int() else panic("it's a number")
}

test "a swipe up the picture scrolls the page, and the walkers keep coming" {
  set_time_limit(120s)
  tab = open_phone()
  tab.set_frame_rate(4)
  tab.tap("Start the parade")
  expect swipe(tab, css("canvas"), [(0.0, -80.0)])
  expect tab.is_visible("Pause")
  earlier = walker(tab)
  wait(2s)
  expect walker(tab) > earlier + 5
}

test "a swipe up the curve keeps the reader's place, and a tap still moves it" {
  set_time_limit(120s)
  tab = open_phone()
  tab.set_reduced_motion(true)
  for button in ["End to end", "Average"] { tab.tap(button) }
  tab.focus("Town")
  expect swipe(tab, css("canvas"), [(each(0.0, 8.0), -80.0)])
  expect tab.texts(css(".caption strong")) == ["The poorest 86% hold 36.3% of the income."]
  expect walker(tab) == 344

  tab.finger_down(css("canvas"), plot_point(tab, 0.75, 0.0).0, 200.0)
  tab.finger_up()
  expect walker(tab) == 300
}

test "a swipe that starts on a slider scrolls the page, and leaves the slider alone" {
  set_time_limit(120s)
  tab = open_phone()
  for name in [walker_slider, "Flat tax", "Equal dividend"] {
    earlier = tab.value(name)
    expect swipe(tab, name, [(0.0, -80.0)])
    expect (name, tab.value(name)) == (name, earlier)
    tab.press_in(name, if name == walker_slider { "home" } else { "end" })
    expect tab.value(name) != earlier
    tab.type("Flat tax", "0")
  }
}

test "a finger that goes sideways drags the street" {
  set_time_limit(120s)
  tab = open_phone()
  tab.set_reduced_motion(true)
  tab.tap("Middle")
  expect not swipe(tab, css("canvas"), [(150.0, 0.0)])
  expect walker(tab) == 198
}

// A tap, a drag too short to tell from a scroll until it ends, a long one, and one that veers off.
const drags: List<List<(F64, F64)>> = [
  [],
  [(14.0, 0.0)],
  [(-70.0, 10.0)],
  [(40.0, 0.0), (60.0, -90.0)],
]

test "a finger that doesn't scroll does just what the mouse does" {
  set_time_limit(120s)
  (scene, target) = each(
    ("Past the lamp", css("canvas")),
    ("End to end", css("canvas")),
    ("Past the lamp", Text(walker_slider)),
    ("Past the lamp", Text("Flat tax")),
  )
  tab = open_phone(height: 1200)
  tab.set_reduced_motion(true)
  tab.set_frame_rate(4)
  tab.tap(scene)
  box = tab.bounding_box(target)
  (x, y) = (box.width / 2.0, box.height / 2.0)

  for offsets in drags {
    // On a slider, it's the browser that takes so short a drag for a tap.
    if offsets == [(14.0, 0.0)] and target != css("canvas") { continue }
    outcomes = [true, false].map(is_finger => {
      tab.type("Flat tax", "0")
      tab.tap("Average")
      if is_finger {
        tab.finger_down(target, x, y)
      } else {
        tab.point_at(target, x, y)
        tab.pointer_down()
      }

      for (right, down) in offsets {
        if is_finger {
          tab.finger_move(target, x + right, y + down)
        } else {
          tab.point_at(target, x + right, y + down)
        }
      }

      if is_finger { tab.finger_up() } else { tab.pointer_up() }
      wait(1s)
      (walker(tab), tab.value("Flat tax"), tab.texts(css(".caption")))
    })

    expect (offsets, outcomes[0]) == (offsets, outcomes[1])
  }
}

// Straight, slanted, diagonal, slow, and with a wobble to the side first.
const scrolls: List<List<(F64, F64)>> = [
  [(0.0, -60.0)],
  [(15.0, -150.0)],
  [(128.0, -128.0)],
  [(1.0, -10.0), (2.0, -20.0), (4.0, -40.0)],
  [(13.0, 0.0), (0.0, -60.0)],
]

// The controls are read from the page, so that one that's added later is tried too. A march would
// show if it were stopped, and a parade at rest if it were started.
test "wherever a scroll starts, and however it goes, it does nothing else" {
  set_time_limit(120s)
  (scene, is_marching) = each(("Past the lamp", true), ("End to end", false))
  offsets = each(scrolls)
  tab = open_phone(height: 1200)
  tab.set_reduced_motion(true)
  tab.set_frame_rate(4)
  for button in [scene, "Average"] { tab.tap(button) }
  if is_marching { tab.tap("March on") }

  page = css("main")
  for box in tab.bounding_boxes(css(".hall :is(canvas, input, button, select, [role=tab])")) {
    shown = tab.screen()
    (x, y) = ((box.x + box.width / 3.0).round(), (box.y + box.height / 2.0).round())
    inward = if x < 190.0 { 1.0 } else { -1.0 }
    tab.finger_down(page, x, y)
    for (across, down) in offsets { tab.finger_move(page, x + inward * across, y + down) }
    tab.finger_up()
    expect tab.bounding_box(page).y < 0.0
    expect tab.screen() == shown and tab.is_visible("Pause") == is_marching
    tab.scroll_by(page, 0.0, -2000.0)
    expect becomes_true(2s, () => tab.bounding_box(page).y == 0.0)
  }
}
