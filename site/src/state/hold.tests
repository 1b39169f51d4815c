// A height is a share of the room that the picture has for shadows.
import test_tabs { BrowserTab, TestColor, css, open_tab, wait }
import ../drawing/lettering { Lettering }
import ../helpers {
  Label, Unpainted, colors_around, crimson, enter_town, ground_and_room, has_shadow, ink,
  open_phone, open_still_tab, plot_color, street_point, texts, walker_slider, written_by,
}

with test_tabs
with Lettering = Unpainted {}

const box = "Hold the camera"
const notice = "Pulled back to fit this walker"
const millions: List<Text> = ["$1M", "$2M", "$3M", "$4M", "$5M"]

// The ruler's sums in the last picture that was painted. The mean's tag comes just after them.
fn ruler() -> List<Label> {
  var found = List<Label>(), has_met_mean = false
  for call in reverse Lettering.write.calls {
    (text, x, y, width) = (call.args.text, call.args.x, call.args.y, call.args.width)
    if not has_met_mean {
      has_met_mean = text.starts_with("Mean")
    } else if text.starts_with("$") {
      found.push(Label { text, x, y, width })
    } else {
      break
    }
  }

  found.reversed()
}

// How tall the ruler makes a sum, to a tenth of a percent.
fn ruled_percent(tab: BrowserTab, dollars: F64) -> F64 {
  mark = ruler()[0]
  worth = mark.text.replace("$", "").replace("k", "e3").replace("M", "e6").to_float()
    else panic("it's a sum")

  // The page paints for a whole number of pixels, though a phone's canvas may have half of one.
  (ground, room) = ground_and_room(tab.bounding_box(css("canvas")).height.round())
  (100.0 * dollars / worth * (ground - mark.y - 10.0) / room).round_to(1)
}

// The ruler gives the height closely, and the pixels show that the shadow at the lamp has it.
fn check_shadow(tab: BrowserTab, dollars: F64, percent: F64, color: TestColor = ink) {
  expect ruled_percent(tab, dollars) == percent
  expect has_shadow(tab, percent / 100.0, color)
}

test "held at the mill owner, the banker is far shorter, until the box is unticked" {
  set_time_limit(120s)
  tab = open_tab("/")
  expect not tab.is_checked(box)
  check_shadow(tab, 5.4e6, 94.4)
  unheld = ruler()
  tab.click(box)
  expect tab.is_checked(box) and ruler() == unheld
  check_shadow(tab, 5.4e6, 94.4)

  tab.type(walker_slider, "398")
  check_shadow(tab, 2e6, 35.0)
  expect texts(ruler()) == millions

  tab.click(box)
  check_shadow(tab, 2e6, 90.2)
  expect texts(ruler()) == ["$500k", "$1M", "$1.5M", "$2M"]
}

test "the ruler stays put from the first walker of a march to the last" {
  set_time_limit(120s)
  tab = open_tab("/")
  tab.set_frame_rate(4)
  tab.type("Pace", "Hurry")
  tab.click(box)
  kept = ruler()
  labels = written_by(() => {
    tab.click("Start the parade")
    expect tab.value(walker_slider) == "1"
    wait(40s)
  })

  expect tab.value(walker_slider) == "400" and texts(kept) == millions
  pictures = labels.count(label => label.text == "Mean $82,625")
  expect pictures > 100
  expect labels.filter(label => label.text.starts_with("$"))
    == List.filled(pictures, kept).flat_map(sums => sums)

  tab.set_reduced_motion(true)
  tab.click("Average")
  expect tab.value(walker_slider) == "344"
  expect tab.texts(css(".clock strong, .verdict strong")) == ["51:27", "51:27"]
}

test "held at the middle walker, the average one is taller than the usual camera makes them" {
  set_time_limit(120s)
  tab = open_still_tab()
  tab.click("Middle")
  check_shadow(tab, 36_530.77, 18.8)
  middle = ruler()
  tab.click(box)
  tab.click("Average")
  check_shadow(tab, 83_600.0, 43.0, color: crimson)
  expect ruler() == middle and texts(middle) == ["$50k", "$100k", "$150k"]
  tab.click(box)
  check_shadow(tab, 83_600.0, 34.4, color: crimson)
}

test "the hold lasts while the tax changes, and changes no figure" {
  set_time_limit(120s)
  tab = open_still_tab()
  tab.click("Middle")
  tab.click(box)
  tab.type("Flat tax", "50")
  expect tab.texts(css(".caption strong")) == ["Mill hands · $59,577.88"]
  check_shadow(tab, 59_577.88, 30.6)
  (below, above) = colors_around(tab, 0.188)
  expect above == ink and below.r > ink.r + 20
  expect tab.texts(css(".accounts dd"))[..2] == ["$33,050,000.00", "$33,050,000.00"]

  tab.click("Average")
  kept = tab.texts(css("main"))
  tab.click(box)
  expect tab.texts(css("main")) == kept
}

test "another town is shown at the held scale, with its own mean" {
  set_time_limit(120s)
  tab = open_still_tab()
  tab.click("Middle")
  tab.click(box)
  kept = ruler()
  labels = written_by(() => tab.type("Town", "Fairhaven"))
  expect tab.is_checked(box) and ruler() == kept
  expect tab.texts(css(".caption strong")) == ["Captains · $137,100"]
  check_shadow(tab, 137_100.0, 70.4)
  mean = labels.last_where(label => label.text.starts_with("Mean")) else panic("it's tagged")
  expect mean.text == "Mean $54,300"
  expect (mean.y + 15.5 - street_point(tab, 54_300.0 / 194_614.0).1).abs() < 0.5
  expect tab.texts(css(".verdict strong")) == ["33:18"]
  tab.click(box)
  check_shadow(tab, 137_100.0, 56.1)
}

test "End to end has no box and the same curve, and the hold outlasts it and a resize" {
  set_time_limit(120s)
  tab = open_still_tab()
  tab.type(walker_slider, "398")
  usual_curve = written_by(() => tab.click("End to end"))
  tab.click("Past the lamp")
  tab.click("Richest")

  tab.click(box)
  tab.type(walker_slider, "398")
  expect tab.is_visible(box)
  expect written_by(() => tab.click("End to end")) == usual_curve
  expect [plot_color(tab, 0.5, 0.1335), plot_color(tab, 0.8587, 0.3617)] == [ink, crimson]
  expect not tab.is_visible(box)

  tab.click("Past the lamp")
  expect tab.is_checked(box)
  check_shadow(tab, 2e6, 35.0)
  tab.resize(390, 800)
  check_shadow(tab, 2e6, 35.0)
}

test "the hold isn't in a link or saved" {
  set_time_limit(120s)
  tab = open_tab("/")
  tab.resize(1280, 800, pixel_ratio: 4.0)
  tab.click(box)
  tab.type("Town", "Fairhaven")
  check_shadow(tab, 137_100.0, 2.4)

  tab.click("Copy link")
  link = tab.copied() else panic("it was copied")
  visitor = open_tab("/#{link.cut('#').1 else panic("it names a town")}")
  expect not visitor.is_checked(box)
  check_shadow(visitor, 137_100.0, 56.1)
  tab.reload()
  expect not tab.is_checked(box)
  check_shadow(tab, 137_100.0, 56.1)
}

test "the hold lasts through a drag, and for a town that's edited, invented or gone back to" {
  set_time_limit(120s)
  tab = open_still_tab()
  enter_town(tab, "Rich", [("3", "500,000,000", "")])
  tab.click(box)
  kept = ruler()
  enter_town(tab, "Poorer", [("9", "100", "900")])
  expect ruler() == kept
  tab.click("Invent a town")
  expect ruler() == kept
  tab.back()
  expect ruler() == kept and tab.value(walker_slider) == "9"

  tab.point_at(css("canvas"), 100.0, 200.0)
  tab.pointer_down()
  tab.point_at(css("canvas"), 260.0, 200.0)
  expect ruler() == kept and tab.value(walker_slider) == "6" and tab.is_checked(box)
}

test "ticking the box halfway through a zoom moves nothing" {
  set_time_limit(120s)
  tab = open_tab("/")
  tab.point_at(css("canvas"), 100.0, 200.0)
  tab.pointer_down()
  tab.point_at(css("canvas"), 137.5, 200.0)
  zooming = ruler()
  expect 60.0 < ruled_percent(tab, 3.2e6) < 90.0
  tab.press_in(box, "space")
  expect tab.is_checked(box) and ruler() == zooming
}

test "a giant is never cut off by the hold, which returns once they've gone" {
  set_time_limit(120s)
  tab = open_still_tab()
  tab.click("Middle")
  tab.click(box)
  kept = ruler()
  expect texts(written_by(() => tab.click("Richest"))).has(notice)
  expect tab.is_checked(box)
  check_shadow(tab, 5.4e6, 100.0)
  expect has_shadow(tab, 3.2 / 5.4, ink, left: 0.3 * (2.7 + 1.6) / 5.4)
  expect not texts(written_by(() => tab.click("Average"))).has(notice)
  expect ruler() == kept

  tab.click("Richest")
  expect not texts(written_by(() => tab.click(box))).has(notice)
}

test "a tax that lifts a shadow past the hold pulls the camera back, until it's undone" {
  set_time_limit(120s)
  tab = open_still_tab()
  tab.type("Town", "Fairhaven")
  tab.click("Poorest")
  tab.click(box)
  tab.type("Town", "Jackpot Junction")
  tab.click("Middle")
  expect tab.texts(css(".caption p"))[0] == "The neighbors · $50,404.05 · walker 51 of 100"
  check_shadow(tab, 50_404.05, 40.0)

  tab.type("Flat tax", "50")
  expect tab.texts(css(".caption strong")) == ["The neighbors · $149,952.02"]
  check_shadow(tab, 149_952.02, 100.0)
  tab.type("Flat tax", "0")
  check_shadow(tab, 50_404.05, 40.0)
}

test "a mean that's above the held picture is still given, and pointed to" {
  set_time_limit(120s)
  tab = open_still_tab()
  enter_town(tab, "Poor", [("5", "10,000", "")])
  tab.click(box)
  tab.type("Town", "Millbrook")
  expect texts(written_by(() => tab.click("Poorest")))
    == ["$5k", "$10k", "$15k", "$20k", "$25k", "Mean $82,625 ↑"]
  check_shadow(tab, 4125.0, 14.1)
  expect texts(written_by(() => tab.click("Average"))).has("Mean $82,625")
  expect ruled_percent(tab, 83_600.0) == 100.0

  // The average walker's crimson tag rests on their crimson hat, so the pixels are read of the
  // next.
  tab.type(walker_slider, "345")
  check_shadow(tab, 84_755.56, 100.0)
}

test "the largest town's giant is whole under the closest hold, and the reverse can be marched" {
  set_time_limit(120s)
  tab = open_still_tab()
  tab.set_frame_rate(2)
  enter_town(tab, "A cent", [("99,999", "0", ""), ("1", "0.01", "")])
  tab.click("Poorest")
  tab.click(box)
  expect texts(ruler()) == ["$0.01"]
  enter_town(tab, "Vast", [("1", "0.01", ""), ("99,999", "1,000,000,000", "")])
  expect has_shadow(tab, 1.0, ink)
  tab.click("Poorest")
  expect has_shadow(tab, 1.0, ink) and texts(ruler()) == ["$0.01"]

  tab.click("Richest")
  tab.click(box)
  tab.click(box)
  tab.type("Town", "A cent (saved)")
  tab.click("Start the parade")
  wait(2s)
  expect tab.value(walker_slider) != "1"
  expect texts(ruler()) == ["$500M", "$1B", "$1.5B", "$2B", "$2.5B"]
}

test "the box is reached by Tab, and ticked by Space" {
  set_time_limit(120s)
  tab = open_tab("/")
  tab.press_in("Richest", "tab")
  expect tab.is_focused(box)
  tab.press("space")
  tab.type(walker_slider, "398")
  check_shadow(tab, 2e6, 35.0)
}

test "on a phone, the box fits and is ticked by a tap" {
  set_time_limit(120s)
  tab = open_phone()
  tab.tap(css("label", text: box))
  tab.type(walker_slider, "398")
  check_shadow(tab, 2e6, 35.0)
  expect not tab.overflows_horizontally(css("html, .panel"))

  tab.resize(320, 600)
  (label, panel) = (tab.bounding_box(css(".hold")), tab.bounding_box(css(".theater")))
  expect label.x + label.width < panel.x + panel.width and label.height > 24.0
}
