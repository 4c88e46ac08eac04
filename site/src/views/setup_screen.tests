import test_tabs { css }
import ../driver { cell, doing, enter, latest_toast, open_show, summary }
import ../rules/helpers { quartet }
import ../rules/show { Show, max_numbers }

with test_tabs

test "a show is built from nothing" {
  tab = open_show(Show { title: "Untitled" })
  tab.click("Set up the show")
  enter(tab, "Title of the show", " Gala ")
  enter(tab, "New performers", "Ana, Bo,, ")
  tab.type("New number", "Overture")
  enter(tab, "Its running time", "2:05")
  expect tab.value("New number") == "" and tab.is_focused("New number")
  tab.click("Plot")
  expect tab.texts(css("h1")) == ["Gala"]
  expect tab.texts(css("th")) == ["Performer", "1 · 2:05 Overture", "Ana", "Bo"]
}

test "a longer pause makes room for a handover" {
  tab = open_show(quartet(1, [(100, 0, "S< -"), (100, 0, "- S<")]))
  tab.click("Set-up")
  enter(tab, "Pause after Number 1", "0:59")
  expect summary(tab)[..2] == ["1 sung part uncovered", "0 handovers"]
  enter(tab, "Pause after Number 1", "1:00")
  enter(tab, "Running time of Number 2", "0:30")
  expect summary(tab)
    == ["Every voice has a mic", "1 handover", "0 across the stage", "1 working mic", "Runs 3:10"]
}

test "a time that doesn't read is refused, and the old one comes back" {
  set_time_limit(120s)
  tab = open_show(quartet(1, [(100, 0, "S<")]))
  tab.click("Set-up")
  enter(tab, "Running time of Number 1", each("", "3", "0:00", "60:01", "soon"))
  expect latest_toast(tab).contains("Type minutes and seconds, such as 3:20, from 0:01 to 60:00.")
  expect tab.value("Running time of Number 1") == "1:40" and tab.is_disabled("Undo")
}

test "a name can't be blank or someone else's" {
  tab = open_show(quartet(1, []))
  tab.click("Set-up")
  enter(tab, "Name of Ana", " ")
  expect latest_toast(tab).contains("can't be left blank")
  enter(tab, "Name of Ana", "bo")
  enter(tab, "New performers", "Eve, EVE")
  expect latest_toast(tab).contains("EVE is in the cast already.")
  expect tab.value("Name of Ana") == "Ana" and tab.is_disabled("Undo")
  enter(tab, "Name of Ana", "ANA")
  expect tab.value("Name of ANA") == "ANA"
}

test "a full running order takes no more numbers" {
  var show = quartet(1, [])
  for _ in 0..max_numbers { show.add_number("Filler", 60) }
  tab = open_show(show)
  tab.click("Set-up")
  tab.type("New number", "Encore")
  enter(tab, "Its running time", "2:00")
  expect latest_toast(tab).contains("A show can have up to 40 numbers.")
}

test "a number is moved by the keys, and takes its parts along" {
  tab = open_show(quartet(1, [(100, 0, "S<1"), (50, 0, "-")]))
  tab.click("Set-up")
  tab.focus(css(".running-order li:first-of-type button:not(.ghost)"))
  for key in ["space", "down", "space"] { tab.press(key) }
  tab.click("Plot")
  expect tab.texts(css("thead th"))[1..] == ["1 · 0:50 Number 2", "2 · 1:40 Number 1"]
  expect doing(tab, "Ana", "Number 1") == "sings on mic 1, pinned to mic 1, leaves stage left"
}

test "removing the selected performer or number leaves nothing selected" {
  tab = open_show(quartet(1, [(100, 60, "S< -"), (100, 0, "- S<")]))
  tab.click(cell("Ana", "Number 1"))
  expect tab.count(css(".inspector")) == 1
  tab.click("Set-up")
  tab.click(each("Remove Ana", "Remove Number 1"))
  tab.click("Plot")
  expect tab.count(css(".inspector")) == 0
  expect summary(tab)[..2] == ["Every voice has a mic", "0 handovers"]
}
