import test_tabs { css }
import ../driver { call_in_sick, cell, doing, enter, open_show, summary }
import ../rules/helpers { quartet }

with test_tabs

test "an understudy from outside takes over the parts and pins, until the performer is back" {
  tab = open_show(quartet(2, [(100, 0, "S>2 S<")]))
  call_in_sick(tab, "Ana")
  enter(tab, "Understudy's name", "Quinn")
  expect doing(tab, "Quinn", "Number 1") == "sings on mic 2, pinned to mic 2, leaves stage right"
  expect doing(tab, "Ana", "Number 1") == "out tonight, usually sings"
  expect tab.texts(css("tbody th")) == ["Ana out tonight", "Bo", "Cy", "Di", "Quinn on for Ana"]
  tab.click("Ana is back")
  expect doing(tab, "Ana", "Number 1") == "sings on mic 2, pinned to mic 2, leaves stage right"
  expect doing(tab, "Quinn", "Number 1") == "off"
}

test "each candidate's outlook is shown, and comes true" {
  // Bo is in Ana's number, Cy dances through the only time for a handover, and Di has the mic.
  tab = open_show(quartet(1, [(100, 0, "- - - S<"), (60, 0, "- - D< -"), (100, 0, "S< D< - -")]))
  call_in_sick(tab, "Ana")
  expect tab.texts(css(".candidates button")) == [
    "Bo All covered, 1 handover, cuts 1 dance",
    "Cy 1 uncovered, 0 handovers",
    "Di All covered, 0 handovers Best fit",
  ]
  tab.click(css(".candidates button:nth-of-type(2)"))
  expect summary(tab)[..2] == ["1 sung part uncovered", "0 handovers"]
  tab.click("Undo")
  expect summary(tab)[..2] == ["Every voice has a mic", "1 handover"]
}

test "a clash of parts or of pins is spelled out" {
  tab = open_show(quartet(2, [(100, 0, "S<1 T<2"), (100, 0, "S< -")]))
  call_in_sick(tab, "Ana")
  expect tab.texts(css(".candidates button"))[0] == "Bo 1 spoken part cut, 0 handovers"
  tab.click(css(".candidates button:nth-of-type(1)"))
  expect doing(tab, "Bo", "Number 1") == "sings on mic 2, pinned to mic 2, leaves stage left"
  expect tab.texts(css(".absence p")) == [
    "Bo is on for Ana.",
    "Bo can play only one part in Number 1.",
    "The pin on mic 1 in Number 1 waits for Ana, since Bo has another.",
  ]
}

test "an edit in the understudy's row changes the part that they're covering" {
  var show = quartet(1, [(100, 0, "S<")])
  show.send_on(1, 4)
  tab = open_show(show)
  tab.click(cell("Di", "Number 1"))
  expect tab.is_visible("Number 1, in Ana's part")
  tab.press("r")
  tab.click("Ana is back")
  expect doing(tab, "Ana", "Number 1") == "sings on mic 1, leaves stage right"
}

test "an understudy needs a name of their own, and canceling changes nothing" {
  tab = open_show(quartet(1, [(100, 0, "S<")]))
  call_in_sick(tab, "Ana")
  tab.click("Send on")
  expect tab.is_visible("Type the understudy's name.")
  enter(tab, "Understudy's name", "ana")
  expect tab.has_text(css("dialog"), "ana is in the cast already.")
  tab.click("Cancel")
  expect tab.is_disabled("Undo")
}
