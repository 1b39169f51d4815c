import json
import test_tabs { BrowserTab, css, open_blank_tab, open_tab }
import ../helpers { editor_rows, enter_town, open_editor, paste_table, walker_slider }
import ../rules/census { Bracket }

with test_tabs

const sample_count = 5

// Saves Millbrook's rows as Room 12, and opens that in the editor.
fn edit_room() -> BrowserTab {
  tab = open_editor()
  tab.type("Town name", "Room 12")
  tab.click("Line them up")
  tab.click("Edit the town")
  tab
}

test "an entered town is there on the next visit, until it's forgotten" {
  enter_town(open_tab("/"), "Room 12", [("3", "50", "")])
  tab = open_tab("/")
  tab.type("Town", "Room 12 (saved)")
  expect tab.texts(css(".reason"))
    == ["Everyone has exactly the mean of $50, so the first walker reaches it."]

  tab.click("Edit the town")
  tab.click("Forget this town")
  tab.click("Forget")
  expect open_tab("/").count(css("[aria-label=Town] option")) == sample_count
}

test "Forget warns of changes only if there are some, and then shows Millbrook" {
  set_time_limit(120s)
  tab = edit_room()
  tab.click("Forget this town")
  warning = "Your changes will be discarded too."
  expect tab.is_visible("Forget Room 12?") and not tab.is_visible(warning)
  tab.press("escape")

  tab.type("People, row 1", "41")
  tab.click("Forget this town")
  expect tab.is_visible("Forget Room 12?") and tab.is_visible(warning)
  tab.click("Forget")
  expect tab.count(css("dialog")) == 0 and tab.is_visible("Millbrook in numbers")
  expect tab.count(css("[aria-label=Town] option")) == sample_count
}

test "editing a saved town changes it, and makes no second one" {
  tab = open_tab("/")
  enter_town(tab, "Room 12", [("3", "50", "")])
  tab.click("Edit the town")
  tab.type("People, row 1", "4")
  tab.press("enter")
  expect tab.count(css("[aria-label=Town] option")) == sample_count + 1
  expect tab.value(walker_slider) == "4"
}

test "a different town with the same name replaces it only after a question" {
  tab = open_tab("/")
  enter_town(tab, "", [("3", "50", "")])
  tab.type("Town", "Fairhaven")
  enter_town(tab, "", [("7", "50", "")])
  tab.click("Keep editing")
  tab.type("Town name", "Another")
  tab.click("Line them up")
  tab.type("Town", "Our town (saved)")
  expect tab.value(walker_slider) == "3"
}

test "a sample that's submitted unchanged isn't saved" {
  tab = open_editor()
  tab.click("Line them up")
  expect tab.count(css("[aria-label=Town] option")) == sample_count
}

test "a town that's started from nothing doesn't quietly replace the one that was on show" {
  tab = open_tab("/")
  enter_town(tab, "", [("3", "50", "")])
  enter_town(tab, "", [("7", "50", "")])
  expect tab.is_visible("Replace your saved Our town?")
  tab.click("Replace")
  expect tab.value(walker_slider) == "7"
  expect tab.count(css("[aria-label=Town] option")) == sample_count + 1
}

test "after Back, the editor still forgets the town that's in its form" {
  tab = open_tab("/")
  enter_town(tab, "First", [("3", "50", "")])
  enter_town(tab, "Second", [("7", "50", "")])
  tab.click("Edit the town")
  tab.back()
  tab.click("Forget this town")
  tab.click("Forget")
  expect tab.texts(css("[aria-label=Town] option"))[sample_count..] == ["First (saved)"]
}

const room_question = "Replace your saved Room 12?"

// How many people a new visit finds in a saved town.
fn saved_people(name: Str) -> Text {
  tab = open_tab("/")
  tab.type("Town", "{name} (saved)")
  tab.value(walker_slider)
}

test "a table asks before it replaces the town that's being edited, even once its rows are changed" {
  set_time_limit(120s)
  tab = edit_room()
  paste_table(tab, "Under $40,000 | 6")
  tab.click("Line them up")
  expect tab.is_visible(room_question)
  tab.click("Keep editing")
  expect editor_rows(tab) == ["Under $40,000 | 6 | $0 | $40,000 | "]
  expect saved_people("Room 12") == "400"

  tab.type("People, row 1", "7")
  tab.click("Line them up")
  expect tab.is_visible(room_question)
  tab.click("Keep editing")
  tab.type("Town name", "Six")
  tab.click("Line them up")
  expect tab.count(css("dialog")) == 0
  expect (saved_people("Room 12"), saved_people("Six")) == ("400", "7")
}

test "a table replaces a saved town on a yes, and an edit or an identical table needs none" {
  set_time_limit(120s)
  tab = edit_room()
  tab.type("People, row 1", "41")
  tab.click("Line them up")
  expect tab.count(css("dialog")) == 0 and saved_people("Room 12") == "401"

  tab.click("Edit the town")
  paste_table(tab, "Under $40,000 | 6")
  tab.click("Line them up")
  expect tab.is_visible(room_question)
  tab.click("Replace")
  expect saved_people("Room 12") == "6"

  tab.click("Edit the town")
  paste_table(tab, "Under $40,000 | 6")
  tab.click("Line them up")
  expect tab.count(css("dialog")) == 0 and saved_people("Room 12") == "6"
}

test "a table asks before it replaces a town that this tab didn't hear being saved" {
  set_time_limit(120s)
  tab = open_editor()
  take_step(tab, :save_unheard([town_of("Room 12", 3)]))
  tab.type("Town name", "Room 12")
  paste_table(tab, "Under $40,000 | 6")
  tab.click("Line them up")
  expect tab.is_visible(room_question) and saved_people("Room 12") == "3"
}

fn town_of(name: Str, people: Int) -> Census {
  Census { name, brackets: [Bracket { name: "Bracket 1", people, from: 500, to: 500 }] }
}

fn stored(tab: BrowserTab) -> Map<Text, Int> {
  found = json.decode<List<Census>>(tab.stored(:local, "towns") else "[]")
  Map.of(found, town => (Text(town.name), Int(town.brackets[0].people)))
}

fn forget_by_hand(tab: BrowserTab, name: Str) {
  tab.type("Town", "{name} (saved)")
  for button in ["Edit the town", "Forget this town", "Forget"] { tab.click(button) }
}

// What can happen around a save: in the open editor, from the page, or in another tab. This tab
// hears of what another does, unless it's `save_unheard`.
type Step =
  | use_table
  | use_refused_table
  | paste_cells
  | start_from_nothing
  | go_back
  | enter(name: Text)
  | replace(name: Text)
  | forget(name: Text)
  | save_elsewhere(List<Census>)
  | save_unheard(List<Census>)
  | damage_elsewhere
  | clear_elsewhere

fn take_step(tab: BrowserTab, step: Step) {
  match step {
    :use_table => paste_table(tab, "Under $9 | 6")
    :use_refused_table => {
      paste_table(tab, "Under $9 | some")
      tab.click("Back to the rows")
    }
    :paste_cells => tab.paste("People, row 1", "8\t5")
    :start_from_nothing => tab.click("Start from nothing")
    :go_back => tab.back()
    :enter(name) => enter_town(tab, name, [("9", "5", "")])
    :replace(name) => {
      take_step(tab, :enter(name))
      tab.click("Replace")
    }
    :forget(name) => forget_by_hand(tab, name)
    :save_elsewhere(saved) => tab.store(:local, "towns", json.encode(saved))
    :save_unheard(saved) => tab.store(:local, "towns", json.encode(saved), is_heard: false)
    :damage_elsewhere => tab.store(:local, "towns", "not a list")
    :clear_elsewhere => tab.store(:local, "towns", none)
  }
}

fn click_if_shown(tab: BrowserTab, button: Str) {
  if tab.is_visible(button) { tab.click(button) }
}

// Opens B, takes the steps, and saves nine people as `name`. It says no to any question.
fn check_saving(tab: BrowserTab, steps: [Step], name: Str) {
  take_step(tab, :save_elsewhere([town_of("A", 1), town_of("B", 2)]))
  tab.type("Town", "A (saved)")
  tab.type("Town", "B (saved)")
  tab.click("Edit the town")
  for step in steps { take_step(tab, step) }
  tab.type("Town name", name)
  tab.paste("People, row 1", "9\t5")
  tab.click("Line them up")

  var expected = Map<Text, Int>()
  expected["A"] = 1
  expected["B"] = if steps.any(step => step is :save_elsewhere(_)) { 3 } else { 2 }
  is_edit = name == "B" and steps.all(step => step == :go_back)
  if expected.has(name) and not is_edit {
    expect tab.is_visible("Replace your saved {name}?")
    for button in ["Keep editing", "Cancel", "Discard"] { tab.click(button) }
  } else {
    expected[name] = 9
  }

  expect stored(tab) == expected
}

test "without a question, a saved town is only ever replaced by an edit of itself" {
  set_time_limit(120s)
  name = each("A", "B", "C")
  steps: List<Step> = [
    :start_from_nothing,
    :go_back,
    :save_elsewhere([town_of("A", 1), town_of("B", 3)]),
  ]
  tab = open_tab("/")
  for subset in 0..(1 << steps.size) {
    var taken = List<Step>()
    for at, step in steps {
      if (subset >> at) % 2 == 1 { taken.push(step) }
    }

    check_saving(tab, taken, name)
  }
}

test "after any two steps, only a saved town's own rows replace it without a question" {
  set_time_limit(120s)
  steps: List<Step> = [
    :use_table,
    :use_refused_table,
    :paste_cells,
    :start_from_nothing,
    :save_unheard([town_of("B", 3)]),
  ]
  first = each(steps)
  tab = open_tab("/")
  for second in steps {
    take_step(tab, :save_elsewhere([town_of("B", 2)]))
    tab.type("Town", "B (saved)")
    tab.click("Edit the town")
    for step in [first, second] {
      take_step(tab, step)
      if step == :use_table { click_if_shown(tab, "Replace") }
      if step == :start_from_nothing { click_if_shown(tab, "Discard") }
    }

    tab.type("Town name", "B")
    tab.paste("People, row 1", "9\t5")
    before = stored(tab)
    tab.click("Line them up")

    is_edit = [first, second].all(step => step is :use_refused_table | :paste_cells)
    expect (second, tab.is_visible("Replace your saved B?")) == (second, not is_edit)
    if not is_edit {
      tab.click("Keep editing")
      expect stored(tab) == before
      for button in ["Line them up", "Replace"] { tab.click(button) }
    }

    expect stored(tab).values() == [9]
  }
}

// The towns that are listed after the samples.
fn listed(tab: BrowserTab) -> List<Text> {
  tab.texts(css("[aria-label=Town] option"))[sample_count..]
}

fn open_with(written: Str) -> BrowserTab {
  tab = open_blank_tab()
  tab.store(:local, "towns", written)
  tab.visit("/")
  tab
}

fn is_in_browser(tab: BrowserTab, text: Str) -> Bool {
  tab.stored_keys(:local).any(key => tab.stored(:local, key) == text)
}

const bad_town = `{"name":"Bad","brackets":[{"name":"All","people":-1,"from":0,"to":0}]}`
const partly_read = "Something that was saved in this browser couldn't be read, so it isn't listed."

test "one damaged town doesn't take the others with it" {
  written = "[{json.encode(town_of("A", 1))},{bad_town},{json.encode(town_of("B", 2))}]"
  tab = open_with(written)
  expect listed(tab) == ["A (saved)", "B (saved)"]
  expect tab.texts(css(".alert")) == [partly_read]

  enter_town(tab, "New", [("3", "50", "")])
  forget_by_hand(tab, "A")
  expect listed(open_tab("/")) == ["B (saved)", "New (saved)"]
  expect is_in_browser(tab, written) and tab.count(css(".alert")) == 0
}

test "saved text that isn't a list is owned up to, and doesn't stop a new save" {
  expect open_tab("/").count(css(".alert")) == 0
  tab = open_with("not a list")
  expect tab.is_visible("Millbrook in numbers") and listed(tab) == []
  expect tab.texts(css(".alert")) == ["The saved towns in this browser couldn't be read."]

  enter_town(tab, "New", [("3", "50", "")])
  expect listed(open_tab("/")) == ["New (saved)"]
  expect is_in_browser(tab, "not a list")
}

// The last three would make a strict parser refuse the whole list.
const damaged_towns: List<Text> = [
  bad_town,
  "null",
  `"A"`,
  `{"name":"A"}`,
  `{"name":"A","brackets":[]}`,
  bad_town.replace("-1", "1e999"),
  `{"name":"A","name":"B"}`,
  `{"name":"\ud800"}`,
  "[".repeat(500) + "]".repeat(500),
]

test "whichever towns are damaged, and however, the rest are listed and outlast a change" {
  set_time_limit(120s)
  pattern = each(0..8)
  tab = open_tab("/")
  var all_written = List<Text>()
  for damaged in damaged_towns {
    var parts = List<Text>(), expected = List<Text>()
    for place, name in ["A", "B", "C"] {
      is_damaged = (pattern >> place) % 2 == 1
      parts.push(if is_damaged { damaged } else { json.encode(town_of(name, 1)) })
      if not is_damaged { expected.push("{name} (saved)") }
    }

    written = "[{parts.join(",")},{json.encode(town_of("Last", 1))}]"
    tab.store(:local, "towns", written)
    expect listed(tab) == expected + ["Last (saved)"]
    expect tab.is_visible(partly_read) == (pattern > 0)

    forget_by_hand(tab, "Last")
    expect stored(tab).keys().map(name => "{name} (saved)") == expected
    all_written.push(written)
  }

  for written in all_written { expect is_in_browser(tab, written) == (pattern > 0) }
}

fn chosen(tab: BrowserTab) -> Text { tab.texts(css("[aria-label=Town] option:checked"))[0] }

test "a town that storage had no room for goes on show, but isn't listed as saved" {
  tab = open_tab("/")
  enter_town(tab, "Room 12", [("3", "50", "")])
  tab.set_storage_full(true)
  tab.click("Edit the town")
  tab.type("People, row 1", "4")
  tab.click("Line them up")
  expect (chosen(tab), tab.value(walker_slider)) == ("Room 12", "4")
  expect tab.texts(css(".alert")) == [
    "Room 12 couldn't be saved in this browser. To keep it, use Copy link, and paste it somewhere safe.",
  ]

  tab.type("Town", "Room 12 (saved)")
  expect tab.value(walker_slider) == "3" and tab.count(css(".alert")) == 0

  tab.back()
  tab.set_storage_full(false)
  for button in ["Edit the town", "Line them up", "Replace"] { tab.click(button) }
  expect listed(tab) == ["Room 12 (saved)"] and stored(tab).values() == [4]
  expect tab.count(css(".alert")) == 0
}

test "a town that couldn't be forgotten stays listed, and the page says so" {
  tab = open_tab("/")
  enter_town(tab, "Room 12", [("3", "50", "")])
  tab.set_storage_full(true)
  forget_by_hand(tab, "Room 12")
  expect tab.has_text(css(".toast"), "This browser wouldn't forget Room 12, so it's still saved.")
  tab.click("Cancel")
  expect listed(tab) == ["Room 12 (saved)"]
}

// Each town that's listed as saved, with the head count that it opens with.
fn said_to_be_saved(tab: BrowserTab) -> List<(Text, Text)> {
  listed(tab).filter(name => name.ends_with("(saved)")).map(name => {
    tab.type("Town", name)
    (name, tab.value(walker_slider))
  })
}

test "whatever happens, a town is listed as saved exactly when a new visit finds it" {
  set_time_limit(120s)
  steps: List<Step> = [
    :enter("New"), :replace("A"), :forget("A"), :save_elsewhere([town_of("C", 3)]),
    :damage_elsewhere, :clear_elsewhere,
  ]
  (step, is_full) = (each(steps), each(false, true))
  tab = open_with(json.encode([town_of("A", 1), town_of("B", 2)]))
  tab.set_storage_full(is_full)
  take_step(tab, step)
  click_if_shown(tab, "Cancel")
  found = said_to_be_saved(open_tab("/"))
  expect said_to_be_saved(tab) == found

  // A change that failed doesn't slip in with a later one.
  tab.set_storage_full(false)
  enter_town(tab, "Later", [("7", "5", "")])
  expect stored(tab).map((name, people) => ("{name} (saved)", "{people}"))
    == found + [("Later (saved)", "7")]
}

test "a save keeps a town that another tab has saved, even if this one didn't hear of it" {
  tab = open_tab("/")
  take_step(tab, :save_unheard([town_of("A", 1)]))
  enter_town(tab, "New", [("3", "50", "")])
  expect listed(tab) == ["A (saved)", "New (saved)"]
}

test "damaged text that there's no room to back up isn't written over" {
  written = "[{bad_town},{json.encode(town_of("A", 1))}]"
  tab = open_with(written)
  tab.set_storage_full(true)
  forget_by_hand(tab, "A")
  expect tab.stored(:local, "towns") == written
}
