import test_tabs { BrowserTab, css, open_tab }
import ../helpers {
  Label, Unpainted, crimson, enter_town, open_still_tab, plot_point, street_point, texts,
  walker_slider, written_by,
}

with test_tabs

fn is_near(pixels: F64, expected: F64) -> Bool { (pixels - expected).abs() < 0.5 }

test "each sum on the street is written just over its own height" with Lettering = Unpainted {} {
  tab = open_tab("/")
  tab.type("Flat tax", each("0", "50"))
  labels = written_by(() => tab.type(walker_slider, "1"))
  expect texts(labels) == ["$50k", "$100k", "$150k", "Mean $82,625"]

  // The room for shadows stands for $161,236 here.
  for at, (dollars, gap) in [(50e3, 10.0), (100e3, 10.0), (150e3, 10.0), (82_625.0, 15.5)] {
    expect is_near(labels[at].y + gap, street_point(tab, dollars / 161_236.0).1)
  }
}

test "the sums grow as the camera pulls back" with Lettering = Unpainted {} {
  tab = open_tab("/")
  expect texts(written_by(() => tab.type("Flat tax", "90")))
    == ["$1M", "$2M", "$3M", "$4M", "$5M", "Mean $82,625", "The average walker"]
}

test "the average walker is named once they reach the lamp" with Lettering = Unpainted {} {
  (width, name) = each((1280, "The average walker"), (390, "Average"))
  tab = open_tab("/")
  tab.resize(width, 800)
  expect not texts(written_by(() => tab.type(walker_slider, "343"))).has(name)
  expect texts(written_by(() => tab.type(walker_slider, "344"))).has(name)
}

test "under each fifth of the curve is what it holds after tax" with Lettering = Unpainted {} {
  tab = open_still_tab()
  tab.click("End to end")
  floor = plot_point(tab, 0.0, 0.0).1
  under = written_by(() => tab.type("Flat tax", "50")).filter(label => label.y > floor + 45.0)
  expect texts(under) == ["11.6%", "13.1%", "14.4%", "16.5%", "44.5%", "What each fifth holds"]
  for fifth, middle in [0.1, 0.3, 0.5, 0.7, 0.9] {
    expect is_near(under[fifth].x, plot_point(tab, middle, 0.0).0)
  }
}

test "the scale of people is on the fifths' edges, clear of their shares"
    with Lettering = Unpainted {} {
  (width, height) = each((1366, 768), (390, 800))
  tab = open_still_tab()
  tab.resize(width, height)
  labels = written_by(() => tab.click("End to end"))
  floor = plot_point(tab, 0.0, 0.0).1
  under = labels.filter(label => label.y > floor + 1.0).sorted_by(label => label.y)
  expect texts(under) == [
    "0%", "20%", "40%", "60%", "80%", "100%", "Share of people, poorest first",
    "3.1%", "6.1%", "8.8%", "13%", "68.9%", "What each fifth holds",
  ]
  for step, label in under[..6] {
    expect is_near(label.x, plot_point(tab, 0.2 * F64(step), 0.0).0)
  }

  expect illegible(tab, labels) == []
}

test "the curve's scale runs from nothing up to everything" with Lettering = Unpainted {} {
  tab = open_still_tab()
  edge = plot_point(tab, 0.0, 0.0).0
  scale = written_by(() => tab.click("End to end")).filter(label => label.x < edge)
  expect texts(scale) == ["0%", "20%", "40%", "60%", "80%", "100%"]
  for step, label in scale {
    expect is_near(label.y, plot_point(tab, 0.0, 0.2 * F64(step)).1)
  }
}

test "the curve's key has the untaxed line only under a tax" with Lettering = Unpainted {} {
  tab = open_still_tab()
  tab.click("End to end")
  expect texts(written_by(() => tab.type("Flat tax", "50"))).has("Before the tax")
  expect not texts(written_by(() => tab.type("Flat tax", "0"))).has("Before the tax")
}

test "the page's own lettering paints pale words on the mean's crimson plate" {
  tab = open_tab("/")
  right = tab.bounding_box(css("canvas")).width
  y = street_point(tab, 82_625.0 / 5_718_988.0).1 - 16.0
  greens = List.filled_by(40, step => tab.color_at(css("canvas"), right - 20.0 - F64(step), y).g)
  expect greens.any(green => green < 40) and greens.any(green => green > 150)
}

test "the average walker is named at the very top of the curve" with Lettering = Unpainted {} {
  tab = open_still_tab()
  enter_town(tab, "Class", [("29", "40,000", ""), ("1", "60,000", "")])
  labels = written_by(() => tab.click("End to end"))
  expect labels.any(label => label.text == "The average walker" and label.y > 12.0)
}

test "on a phone, the average walker's tag doesn't hide the curve's key" {
  tab = open_still_tab()
  tab.resize(360, 740)
  tab.click("End to end")
  tab.type("Flat tax", "60")
  (left, top) = plot_point(tab, 0.0, 1.0)
  expect tab.color_at(css("canvas"), left + 120.0, top + 14.0) != crimson
}

// The labels that cross the canvas's edge or touch another. Their letters are 13 pixels tall.
fn illegible(tab: BrowserTab, labels: [Label]) -> List<Text> {
  box = tab.bounding_box(css("canvas"))
  texts(labels.filter(label => {
    is_inside = label.width / 2.0 <= label.x <= box.width - label.width / 2.0
      and 6.5 <= label.y <= box.height - 6.5
    touching = labels.count(
      other => (other.x - label.x).abs() < (other.width + label.width) / 2.0
        and (other.y - label.y).abs() < 13.0
    )
    not is_inside or touching > 1
  }))
}

// These put the average walker first, last and between, and have the longest sums and shares.
const awkward_towns: List<List<(Str, Str, Str)>> = [
  [("1", "0.01", "")],
  [("29", "40,000", ""), ("1", "60,000", "")],
  [("8", "900,000,000.01", ""), ("1", "1,000,000,000", "")],
  [("99", "10", "20,000"), ("1", "1,000,000,000", "")],
]

fn check_legible(tab: BrowserTab) {
  for (scene, stop) in [
    ("Past the lamp", "Richest"), ("Past the lamp", "Average"), ("End to end", "Average"),
  ] {
    tab.click(scene)
    tab.click(stop)
    for tax in ["100", "90", "60", "30", "0"] {
      labels = written_by(() => tab.type("Flat tax", tax))
      expect not labels.is_empty()
      expect illegible(tab, labels) == []
    }
  }
}

test "every word is on the canvas, and clear of the others" with Lettering = Unpainted {} {
  set_time_limit(240s)
  (width, height) = each((320, 600), (360, 740), (560, 900), (1280, 800))
  tab = open_still_tab()
  tab.resize(width, height)
  check_legible(tab)
  for number, brackets in awkward_towns {
    enter_town(tab, "Town {number}", brackets)
    check_legible(tab)
  }
}

test "under a hold that's too close or far, every word is still legible"
    with Lettering = Unpainted {} {
  set_time_limit(240s)
  (width, height) = each((320, 600), (1280, 800))
  tab = open_still_tab()
  tab.resize(width, height)

  // These put Millbrook's mean above the picture, at three places near its top, and on the ground.
  for income in ["0.01", "29,000", "32,000", "36,000", "1,000,000,000"] {
    enter_town(tab, "At {income}", [("1", income, "")])
    tab.click("Hold the camera")
    tab.type("Town", "Millbrook")
    for stop in ["Poorest", "Average", "Richest"] {
      labels = written_by(() => tab.click(stop))
      expect labels.any(label => label.text.starts_with("Mean $82,625"))
      expect illegible(tab, labels) == []
    }

    tab.click("Hold the camera")
  }
}
