// Saving, Undo and a second tab.
import json
import test_tabs { css, open_tab }
import ./driver { cell, doing, open_show, summary }
import ./rules/helpers { quartet }
import ./rules/production { Production }
import ./rules/show { max_dressers }

with test_tabs

test "an edit can be undone and redone, and outlasts a reload" {
  tab = open_show(quartet(1, [(100, 0, "D<")]))
  tab.click(cell("Ana", "Number 1"))
  tab.press("d")
  expect tab.is_disabled("Undo")
  tab.press("s")
  tab.press("ctrl+z")
  expect doing(tab, "Ana", "Number 1") == "dances, leaves stage left"
  tab.click("Redo")
  tab.reload()
  expect doing(tab, "Ana", "Number 1") == "sings on mic 1, leaves stage left"
}

test "two tabs keep each other's edits, and neither can undo the other's" {
  first = open_show(quartet(2, [(100, 0, "-")]))
  second = open_tab("/")
  first.click(cell("Ana", "Number 1"))
  second.click(cell("Bo", "Number 1"))
  first.click("Sings")
  second.click("Speaks")
  for tab in [first, second] { expect tab.texts(css("tbody td")) == ["1", "2", "", ""] }
  expect first.is_disabled("Undo") and not second.is_disabled("Undo")
}

test "a pin keeps another tab's pin, even if this tab hasn't heard of it yet" {
  tab = open_show(quartet(2, [(100, 0, "S< S<")]))
  tab.click(cell("Bo", "Number 1"))
  theirs = Production.of(quartet(2, [(100, 0, "S<1 S<")]))
  tab.store(:local, "production", json.encode(theirs), is_heard: false)
  tab.click("Pin mic 2")
  expect doing(tab, "Ana", "Number 1") == "sings on mic 1, pinned to mic 1, leaves stage left"
  expect doing(tab, "Bo", "Number 1") == "sings on mic 2, pinned to mic 2, leaves stage left"
}

test "Undo doesn't erase another tab's pin, even if this tab hasn't heard of it yet" {
  tab = open_show(quartet(2, [(100, 0, "S< D<")]))
  tab.click(cell("Bo", "Number 1"))
  tab.click("Sings")
  is_redo = each(false, true)
  if is_redo { tab.click("Undo") }
  theirs = Production.of(quartet(2, [(100, 0, "S<1 T<")]))
  tab.store(:local, "production", json.encode(theirs), is_heard: false)
  tab.click(if is_redo { "Redo" } else { "Undo" })
  expect doing(tab, "Ana", "Number 1") == "sings on mic 1, pinned to mic 1, leaves stage left"
  expect doing(tab, "Bo", "Number 1") == "speaks on mic 2, leaves stage left"
}

test "Undo after starting a new show brings back another tab's latest work" {
  tab = open_show(quartet(2, [(100, 0, "S<")]))
  theirs = Production.of(quartet(2, [(100, 0, "S<2")]))
  tab.store(:local, "production", json.encode(theirs), is_heard: false)
  for button in ["More", "Start a new show", "Undo", "Plot"] { tab.click(button) }
  expect doing(tab, "Ana", "Number 1") == "sings on mic 2, pinned to mic 2, leaves stage left"
}

test "a tab that hasn't heard that the crew is full can't make the show unreadable" {
  var theirs = quartet(2, [(100, 0, "S<")])
  tab = open_show(theirs)
  tab.click("Set-up")
  while theirs.dressers.size < max_dressers { theirs.hire_dresser(:left) }
  tab.store(:local, "production", json.encode(Production.of(theirs)), is_heard: false)
  tab.click("Add a dresser")
  expect tab.has_text(css(".toast"), "The show has no room for that")
  tab.reload()
  expect tab.texts(css("h1")) == ["Quartet"]
}

test "adding a microphone keeps those that another tab has added" {
  tab = open_show(quartet(2, []))
  tab.click("Set-up")
  tab.store(:local, "production", json.encode(Production.of(quartet(6, []))), is_heard: false)
  tab.click("Add a mic")
  expect summary(tab)[3] == "7 working mics"
}
