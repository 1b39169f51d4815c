import json
import test_tabs { css, open_tab, wait }
import ../helpers { enter_town, walker_slider }

with test_tabs

test "another town starts untaxed and at rest, even in the middle of a march or a glide" {
  tab = open_tab("/")
  tab.set_frame_rate(4)
  tab.type("Equal dividend", "160")
  tab.click(each("Start the parade", "Average"))
  wait(1s)
  tab.type("Town", "Upside Downs")
  wait(2s)
  expect tab.texts(css(".setting")) == ["Flat tax 0%", "Equal dividend $0"]
  expect tab.texts(css(".verdict strong")) == ["12:00"]
  expect tab.value(walker_slider) == "30"
}

test "a larger town opens on its own last walker" {
  tab = open_tab("/")
  tab.type("Town", "Unicorn Valley")
  expect tab.value(walker_slider) == "10000"
}

test "an invented town can be shared by its link, and Back undoes the next one" {
  tab = open_tab("/")
  first = tab.texts(css(".reason"))
  tab.click("Invent a town")
  invented = tab.texts(css(".reason"))
  expect invented != first

  tab.click("Copy link")
  expect (tab.copied() else "").ends_with(tab.address())
  expect open_tab(tab.address(), browser: "student").texts(css(".reason")) == invented

  tab.click("Invent a town")
  expect tab.texts(css(".reason")) != invented
  tab.back()
  expect tab.texts(css(".reason")) == invented
}

test "a broken link says so, until a town is chosen" {
  tab = open_tab("/#%7B%22name")
  expect tab.texts(css(".alert"))
    == ["The town in this link couldn't be read, so here is Millbrook."]
  tab.type("Town", "Fairhaven")
  expect tab.count(css(".alert")) == 0
}

test "Copy link doesn't pass on a broken link" {
  tab = open_tab("/#%7B%22name")
  tab.click("Copy link")
  expect tab.has_text(css(".toast"), "Copied a link to Millbrook.")
  expect tab.copied() is some(link) and not link.ends_with("%7B%22name")
}

type Arrival = stay | choose | invent | enter | come_back

test "however a town came to be on show, its copied link opens it without a warning" {
  set_time_limit(120s)
  start = each("/", "/#%7B%22name")
  (tab, student) = (open_tab(start), open_tab("/", browser: "student"))
  for arrival in Arrival.all {
    tab.visit(start)
    match arrival {
      :stay => {}
      :choose => tab.type("Town", "Fairhaven")
      :invent => tab.click("Invent a town")
      :enter => enter_town(tab, `"1%20" #é & \+?`, [("3", "50", "70")])
      :come_back => {
        tab.click("Invent a town")
        tab.back()
      }
    }

    tab.click("Copy link")
    link = tab.copied() else panic("a link was copied")
    student.visit("/" + link.split('/').list()[3..].join("/"))
    expect student.texts(css(".figures")) == tab.texts(css(".figures"))
    expect student.count(css(".alert")) == 0
  }
}

test "a link is broken if its open bracket starts at $0, or would pass $1 billion" {
  (people, from, is_broken) =
    each((16, 10_000_000_000, false), (100, 10_000_000_000, true), (16, 0, true))
  bracket = json.fill(`{"name":"Top","people":?,"from":?,"mean":20000000000}`, people, from)
  tab = open_tab(`/#{"name":"Tall","brackets":[` + bracket + "]}")
  expect tab.has_text(css("main"), "The town in this link couldn't be read") == is_broken
  expect tab.texts(css(".now"))[2] == if is_broken { "$5,400,000" } else { "$800,000,000" }
}
