import test_tabs { BrowserTab }
import ../driver { doing, enter, open_show, summary }
import ../rules/helpers { quartet }

with test_tabs

fn is_covered(tab: BrowserTab) -> Bool { summary(tab)[0] == "Every voice has a mic" }

test "a dead microphone isn't used, and its pin waits for it" {
  tab = open_show(quartet(3, [(100, 0, "S<1 S<")]))
  tab.click("Set-up")
  tab.click("Mic 1 is working")
  tab.click("Mic 2 is working")
  tab.click("Plot")
  expect doing(tab, "Ana", "Number 1") == "sings uncovered, pinned to mic 1, leaves stage left"
  expect doing(tab, "Bo", "Number 1") == "sings on mic 3, leaves stage left"
  tab.click("Set-up")
  tab.click("Mic 1 is working")
  expect is_covered(tab) and summary(tab)[3] == "2 working mics"
}

test "the rack grows and shrinks" {
  tab = open_show(quartet(1, [(100, 0, "S< S<")]))
  tab.click("Set-up")
  expect tab.is_disabled("Remove mic 1") and not is_covered(tab)
  tab.click("Add a mic")
  expect is_covered(tab)
  tab.click("Mic 2 is working")
  tab.click("Remove mic 2")
  tab.click("Add a mic")
  expect is_covered(tab)
}

test "a handover is checked against the fitting and crossing times" {
  tab = open_show(quartet(1, [(100, 90, "S< -"), (100, 0, "- S>")]))
  tab.click("Set-up")
  expect is_covered(tab)
  enter(tab, "Crossing, in seconds", "31")
  expect not is_covered(tab)
  enter(tab, "Fitting, in seconds", "59")
  expect is_covered(tab)
}

test "a fitting time that's out of range isn't taken" {
  tab = open_show(quartet(1, []))
  tab.click("Set-up")
  enter(tab, "Fitting, in seconds", each("", "0", "901", "quick"))
  tab.focus("Title of the show")
  expect tab.is_disabled("Undo") and tab.value("Fitting, in seconds") == "60"
}

test "handovers in both wings at once need a dresser in each" {
  tab = open_show(quartet(2, [(100, 60, "S< S> - -"), (100, 0, "- - S< S>")]))
  tab.click("Set-up")
  expect summary(tab)[..2] == ["1 sung part uncovered", "1 handover"]
  tab.click("Add a dresser")
  tab.type("Wing of Dresser 2", "Stage right")
  expect summary(tab)[..2] == ["Every voice has a mic", "2 handovers"]
  tab.click("Remove Lou")
  tab.click("Remove Dresser 2")
  expect summary(tab)[..2] == ["2 sung parts uncovered", "0 handovers"]
}
