import test_tabs { css, open_tab }
import ../helpers { enter_town }

with test_tabs

const sample_count = 5

test "an entered town is there on the next visit, until it's forgotten" {
  enter_town(open_tab("/"), "Room 12", [("3", "50", "")])
  tab = open_tab("/")
  tab.type("Town", "Room 12 (saved)")
  expect tab.texts(css(".reason"))
    == ["Everyone has exactly the mean of $50, so the first walker reaches it."]

  tab.click("Edit the town")
  tab.click("Forget this town")
  tab.click("Forget")
  expect open_tab("/").count(css("[aria-label=Town] option")) == sample_count
}

test "editing a saved town changes it, and makes no second one" {
  tab = open_tab("/")
  enter_town(tab, "Room 12", [("3", "50", "")])
  tab.click("Edit the town")
  tab.type("People, row 1", "4")
  tab.press("enter")
  expect tab.count(css("[aria-label=Town] option")) == sample_count + 1
  expect tab.value("Walker at the lamp") == "4"
}

test "a different town with the same name replaces it only after a question" {
  tab = open_tab("/")
  enter_town(tab, "", [("3", "50", "")])
  tab.type("Town", "Fairhaven")
  enter_town(tab, "", [("7", "50", "")])
  tab.click("Keep editing")
  tab.type("Town name", "Another")
  tab.click("Line them up")
  tab.type("Town", "Our town (saved)")
  expect tab.value("Walker at the lamp") == "3"
}

test "a sample that's submitted unchanged isn't saved" {
  tab = open_tab("/")
  tab.click("Edit the town")
  tab.click("Line them up")
  expect tab.count(css("[aria-label=Town] option")) == sample_count
}

test "a town that's started from nothing doesn't quietly replace the one that was on show" {
  tab = open_tab("/")
  enter_town(tab, "", [("3", "50", "")])
  enter_town(tab, "", [("7", "50", "")])
  expect tab.is_visible("Replace your saved Our town?")
  tab.click("Replace")
  expect tab.value("Walker at the lamp") == "7"
  expect tab.count(css("[aria-label=Town] option")) == sample_count + 1
}

test "after Back, the editor still forgets the town that's in its form" {
  tab = open_tab("/")
  enter_town(tab, "First", [("3", "50", "")])
  enter_town(tab, "Second", [("7", "50", "")])
  tab.click("Edit the town")
  tab.back()
  tab.click("Forget this town")
  tab.click("Forget")
  expect tab.texts(css("[aria-label=Town] option"))[sample_count..] == ["First (saved)"]
}
