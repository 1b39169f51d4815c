import test_tabs { BrowserTab, becomes_true, css, open_tab }
import ../helpers { enter_town, households, open_editor, open_phone, paste_table, tabbed, two_rows }

with test_tabs

test "a teacher's own town is lined up" {
  tab = open_tab("/")
  enter_town(tab, "Room 12", [("1", "$1,000", ""), ("4", "0", "400")])
  expect tab.count(css("dialog")) == 0
  expect tab.texts(css(".verdict p")) == [
    "48:00 of a one-hour parade",
    "That's after 4 of 5 people (80%) with less than the mean of $360.",
  ]
}

test "a mistake is pointed at, until it's mended" {
  tab = open_tab("/")
  enter_town(tab, "Room 12", [("1", "900", ""), ("4", "500", "400")])
  expect tab.texts(css("form .alert")) == ["Row 2: The highest income is below the lowest."]
  expect tab.is_focused("Highest income, row 2")
  expect tab.attribute("Highest income, row 2", "aria-invalid") == "true"
  tab.type("Highest income, row 2", "600")
  expect tab.count(css("form .alert")) == 0
}

test "Add a bracket hides a mistake's message, until the next try" {
  tab = open_editor()
  tab.type("People, row 1", "many")
  tab.click("Line them up")
  message = "Row 1: People must be a whole number, 1 or more."
  expect tab.texts(css("form .alert")) == [message]
  tab.click("Add a bracket")
  expect tab.count(css("form .alert")) == 0 and tab.is_focused("Bracket, row 11")
  tab.click("Line them up")
  expect tab.texts(css("form .alert")) == [message]
}

test "a mistake is pointed at even if it has scrolled far out of sight" {
  set_time_limit(120s)
  tab = open_tab("/")
  tab.resize(390, 800)
  tab.click("Edit the town")
  tab.type("People, row 1", "many")
  for _ in 0..40 { tab.click("Add a bracket") }
  expect tab.is_disabled("Add a bracket") and tab.is_focused("Bracket, row 50")
  tab.click("Line them up")
  expect tab.is_focused("People, row 1")
}

test "removing the mill owner lowers the mean" {
  tab = open_editor()
  tab.click("Remove row 10")
  tab.click("Line them up")
  expect tab.texts(css(".reason"))
    == ["That's after 331 of 399 people (83%) with less than the mean of about $69,298.25."]
}

test "a town with no rows is refused" {
  tab = open_editor()
  tab.click("Start from nothing")
  tab.click("Remove row 1")
  tab.click("Line them up")
  expect tab.has_text(css("form .alert"), "at least one person")
}

test "Escape asks before it throws away what was typed" {
  tab = open_editor()
  tab.type("People, row 1", "7")
  tab.press("escape")
  tab.click("Keep editing")
  expect tab.value("People, row 1") == "7"

  tab.click("Cancel")
  tab.click("Discard")
  expect tab.texts(css(".verdict strong")) == ["51:27"]
  tab.click("Edit the town")
  expect tab.value("People, row 1") == "40"
}

test "cells from a spreadsheet spread out from the field that they're pasted in" {
  tab = open_editor()
  tab.click("Start from nothing")
  tab.type("Bracket, row 1", "Pupils")
  tab.paste("People, row 1", "4\t0\t400\r\n1\t$1,000\t\r\n")
  expect (tab.value("Bracket, row 1"), tab.value("People, row 1")) == ("Pupils", "4")
  tab.click("Line them up")
  expect tab.has_text(css(".reason"), "4 of 5 people (80%) with less than the mean of $360.")
}

test "a paste that doesn't fit changes nothing, and says why" {
  tab = open_editor()
  tab.paste("People, row 1", each("1\t2\t3\t4\t5", "1\n".repeat(51)))
  expect tab.value("People, row 1") == "40"
  expect tab.has_text(css(".toast"), "don't fit")
}

test "a reload asks before it throws away what was typed" {
  tab = open_editor()
  tab.type("People, row 1", "7")
  tab.reload()
  expect tab.browser_messages() == ["Leave site?"]
}

test "Start from nothing asks before it throws away what was typed" {
  tab = open_editor()
  tab.type("People, row 1", "7")
  tab.click("Start from nothing")
  tab.click("Keep editing")
  expect tab.value("People, row 1") == "7"

  tab.click("Start from nothing")
  tab.click("Discard")
  expect tab.value("People, row 1") == "" and tab.is_focused("Town name")
}

test "emptying a town by hand is a change, and so is typing it again from nothing" {
  set_time_limit(120s)
  tab = open_tab("/")
  enter_town(tab, "Room 12", [("3", "50", "")])
  tab.click("Edit the town")
  fields = ["Town name", "Bracket, row 1", "People, row 1", "Lowest income, row 1"]
  typed = fields.map(field => tab.value(field))
  for field in fields { tab.type(field, "") }
  for button in ["Start from nothing", "Discard"] { tab.click(button) }

  for at, field in fields { tab.type(field, typed[at]) }
  tab.click("Cancel")
  expect tab.is_visible("Discard your changes?")
}

type Move = click(Text) | escape | reload | back | go_elsewhere

fn make(tab: BrowserTab, move: Move) {
  match move {
    :click(button) => tab.click(button)
    :escape => tab.press("escape")
    :reload => tab.reload()
    :back => tab.back()
    :go_elsewhere => tab.visit("/?elsewhere")
  }
}

// The buttons are read from the form, so that one that's added later is tried too.
test "whatever is done next, typing is kept or warned about, and nothing else is warned about" {
  set_time_limit(120s)
  has_typed = each(true, false)
  tab = open_tab("/")
  enter_town(tab, "Room 12", [("3", "50", "")])
  tab.click("Edit the town")
  buttons = tab.texts(css("form button")).filter(text => not text.is_empty())

  for move in buttons.map(text => Move.click(text)) + [:escape, :reload, :back, :go_elsewhere] {
    tab.visit("/")
    tab.type("Town", "Room 12 (saved)")
    tab.click("Edit the town")
    if has_typed { tab.type("Town name", "Room 13") }
    earlier = tab.browser_messages().size
    make(tab, move)

    is_warned =
      tab.browser_messages().size > earlier or tab.count(css("dialog"), showing: "changes") > 0
    is_kept = tab.screen().contains("Room 13") and tab.count(css("dialog.confirm[open]")) == 0
    expect (move, is_warned or is_kept) == (move, has_typed)
  }
}

test "removing a row by the keyboard leaves the focus on the nearest name" {
  tab = open_editor()
  tab.press_in("Remove row 5", each("enter", "space"))
  expect tab.is_focused("Bracket, row 5") and tab.value("Bracket, row 5") == "Doctors and lawyers"
  tab.press_in("Remove row 9", "enter")
  expect tab.is_focused("Bracket, row 8") and tab.value("Bracket, row 8") == "The heiress"
}

test "in whatever order rows go, the focus takes the next name, the last, or Add a bracket" {
  set_time_limit(120s)
  (first, second) = (each(0..3), each(0..2))
  tab = open_editor()
  tab.click("Start from nothing")
  var names: List<Text> = ["A", "B", "C"]
  tab.paste("Bracket, row 1", names.join("\n"))

  for position in [first, second, 0] {
    tab.press_in("Remove row {position + 1}", "enter")
    _ = names.remove(position)
    if names.is_empty() {
      expect tab.is_focused("Add a bracket")
    } else {
      place = min(position, names.size - 1)
      expect tab.is_focused("Bracket, row {place + 1}")
      expect tab.value(css(":focus")) == names[place]
    }
  }
}

test "eight Escapes open and close the question four times" {
  tab = open_editor()
  tab.press_in("Remove row 5", "enter")
  tab.press_in("Remove row 9", "enter")
  for count in 1..=8 {
    tab.press("escape")
    expect (count, tab.is_visible("Discard your changes?")) == (count, count % 2 == 1)
  }

  expect tab.count(css("dialog[open] input[aria-label^=Bracket]")) == 8
}

test "however a question came up, and however often, Escape goes back to the form as it was" {
  set_time_limit(120s)
  (control, key) = each(
    ("People, row 1", "escape"),
    ("Cancel", "enter"),
    ("Start from nothing", "enter"),
    ("Forget this town", "enter"),
    ("Line them up", "enter"),
  )
  tab = open_tab("/")
  enter_town(tab, "First", [("3", "50", "")])
  enter_town(tab, "Second", [("7", "50", "")])
  tab.click("Edit the town")
  tab.type("Town name", "First")
  tab.press_in(control, key)

  for _ in 0..6 {
    expect tab.count(css("dialog[open]")) == 2
    tab.press("escape")
    expect tab.count(css("dialog[open]")) == 1
    expect tab.is_focused(control) and tab.value("Town name") == "First"
    tab.press("escape")
  }

  tab.click("Discard")
  expect tab.count(css("dialog")) == 0
}

test "a mean is pasted as a fifth column, refused outside its range, and kept" {
  tab = open_editor()
  tab.click("Start from nothing")
  tab.paste("Bracket, row 1", "Four\t4\t0\t100\t100.01")
  tab.click("Line them up")
  expect tab.texts(css("form .alert")) == ["Row 1: The mean income must be from $0 to $100."]
  expect tab.is_focused("Mean income, row 1")

  tab.type("Mean income, row 1", "20")
  tab.click("Line them up")
  expect tab.texts(css(".now"))[..3] == ["$5", "$25", "$35"]
  tab.click("Edit the town")
  expect tab.value("Mean income, row 1") == "$20"
}

test "a row that's opened and closed again has its highest income back" {
  tab = open_editor()
  tab.click("And over, row 1")
  expect tab.value("Highest income, row 1") == "and over"
  tab.click("And over, row 1")
  expect tab.value("Highest income, row 1") == "$14,000"
  tab.click("Cancel")
  expect tab.count(css("dialog")) == 0
}

test "a highest income that's pasted over an open row closes it" {
  tab = open_editor()
  tab.click("And over, row 1")
  tab.paste("Lowest income, row 1", "5\t9\n9\tand over")
  expect not tab.is_checked("And over, row 1") and tab.is_checked("And over, row 2")
}

test "the most cells, with every bracket open, keep every cent" {
  set_time_limit(120s)
  tab = open_editor()
  tab.paste(
    "People, row 1",
    tabbed("2,000 | 900,000,000 | and over | 910,000,000.01 / ".repeat(50)),
  )
  tab.click("Line them up")
  tab.type("Flat tax", "33")
  expect tab.texts(css(".accounts dd"))[..2] == ["$91,000,000,001,000.00", "$91,000,000,001,000.00"]
  expect tab.has_text(css(".estimates"), "are estimated from each bracket's mean")
}

test "on a phone, a bracket is opened by a tap, and given a mean" {
  set_time_limit(120s)
  tab = open_phone(width: 360, height: 740)
  tab.tap("Edit the town")
  tab.tap("And over, row 1")
  tab.tap("Mean income, row 1")
  tab.type("Mean income, row 1", "8000")
  expect not tab.overflows_horizontally(css("dialog, .fields"))
  tab.tap("Line them up")
  expect tab.has_text(css(".estimates"), "“Odd-jobbers”")
}

test "the rows say that they scroll just while there's more below" {
  set_time_limit(120s)
  (width, height) = each((375, 667), (1280, 800))
  tab = open_tab("/")
  tab.resize(width, height)
  tab.click("Edit the town")
  expect tab.is_visible("Scroll for more")
  tab.scroll_by(css(".fields"), 0.0, 10_000.0)
  expect becomes_true(2s, () => not tab.is_visible("Scroll for more"))
  tab.scroll_by(css(".fields"), 0.0, -50.0)
  expect becomes_true(2s, () => tab.is_visible("Scroll for more"))

  tab.click("Start from nothing")
  tab.click("Remove row 1")
  expect not tab.is_visible("Scroll for more")
  tab.click("Add a bracket")
  tab.paste("Bracket, row 1", "A\n".repeat(12))
  expect tab.is_visible("Scroll for more")
}

test "a field that gets the focus isn't left under the hint" {
  set_time_limit(120s)
  tab = open_tab("/")
  tab.resize(375, 667)
  tab.click("Edit the town")
  tab.focus("Bracket, row 1")
  for _ in 0..10 {
    tab.press("tab")
    expect not tab.bounding_box(css(":focus")).overlaps(tab.bounding_box(css(".more")))
  }
}

test "a table and its notes fit a phone" {
  set_time_limit(120s)
  tab = open_editor()
  tab.resize(360, 740)
  paste_table(tab, "{"W".repeat(200)} / {households}")
  expect not tab.overflows_horizontally(css("dialog, .fields, .notes"))
  tab.click("Paste a table")
  expect not tab.overflows_horizontally(css("dialog, pre"))
}

// How much of the editor shows under each of its last two buttons.
fn margins(tab: BrowserTab) -> List<F64> {
  editor = tab.bounding_box(css("dialog.editor"))
  buttons = tab.bounding_boxes(css("dialog.editor footer button"))
  buttons.map(button => (editor.y + editor.height - button.y - button.height).round())
}

test "on a small phone, Cancel and Line them up keep their margin, whatever is said above them" {
  set_time_limit(120s)
  tab = open_phone(has_touch: each(true, false))
  tab.click("Edit the town")
  expect margins(tab) == [25.0, 25.0]
  paste_table(tab, households)
  expect margins(tab) == [25.0, 25.0]
  expect tab.is_visible(css(".rows .more")) and not tab.is_visible(css(".preface .more"))

  // These notes are too long to show whole, and the open bracket is refused for having no mean.
  paste_table(tab, "{"A heading that's passed over / ".repeat(20)}{two_rows}")
  tab.click("Replace")
  expect tab.is_visible(css(".alert.danger")) and margins(tab) == [25.0, 25.0]
  expect tab.is_visible(css(".rows .more")) and tab.is_visible(css(".preface .more"))

  // With a keyboard up, there's so little room that the whole editor scrolls.
  tab.resize(375, 350)
  tab.scroll_by(css("dialog.editor h2"), 0.0, 1000.0)
  expect becomes_true(2s, () => margins(tab) == [25.0, 25.0])
}
