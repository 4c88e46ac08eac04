import test_tabs { css, open_tab }
import ../driver { cell, doing, open_show, summary }
import ../rules/helpers { quartet }

with test_tabs

test "a first visit shows the sample revue, fully covered" {
  tab = open_tab("/")
  expect tab.count(css("tbody tr")) == 14 and tab.count(css(".lines path")) == 9
  expect summary(tab)[..2] == ["Every voice has a mic", "11 handovers"]
  expect doing(tab, "Amara", "Lighthouse") == "sings on mic 1, pinned to mic 1, leaves stage left"
}

test "the grid shows each part's microphone, and the summary adds them up" {
  tab = open_show(quartet(1, [(100, 90, "S< T> D> -"), (125, 0, "- - S< S>")]))
  expect tab.texts(css("thead th")) == ["Performer", "1 · 1:40 Number 1", "2 · 2:05 Number 2"]
  expect ["Ana", "Bo", "Cy", "Di"].map(name => doing(tab, name, "Number 1")) == [
    "sings on mic 1, leaves stage left",
    "speaks uncovered, leaves stage right",
    "dances, leaves stage right",
    "off",
  ]
  expect tab.texts(css("tbody td")) == ["1", "", "!", "", "", "1", "", "!"]
  expect tab.attribute(css(".lines path"), "d") == "M0 50 H90 C100 50 100 250 110 250 H190"
  expect summary(tab) == [
    "1 sung part and 1 other uncovered",
    "1 handover",
    "1 across the stage",
    "1 working mic",
    "Runs 5:15",
  ]
}
