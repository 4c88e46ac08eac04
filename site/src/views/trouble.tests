import test_tabs { BrowserTab, css, open_tab, wait }
import ../driver { cell, click_in_set_up, open_show, remedies, summary }
import ../rules/helpers { quartet, skipping }

with test_tabs

fn uncovered(tab: BrowserTab) -> List<Text> { tab.texts(css(".uncovered li")) }

test "each uncovered part is listed with its reason, and leads to its cell" {
  tab = open_show(quartet(1, [
    (100, 0, "S<1 T< D<"), (100, 0, "- - S<"), (100, 0, "S<1 S<1 - S<2"),
  ]))
  expect uncovered(tab) == [
    "Bo speaks in Number 1 There's no working mic left over in this number.",
    "Cy sings in Number 2 No way was found to get a mic there in time.",
    "Bo sings in Number 3 Pinned to mic 1, and no way was found to get it there in time.",
    "Di sings in Number 3 Pinned to mic 2, which is dead or out of the rack.",
  ]
  tab.click(css(".uncovered li:nth-of-type(2) button"))
  expect tab.is_focused(cell("Cy", "Number 2"))
}

test "only the changes that help are offered, and one does what it says" {
  tab = open_show(quartet(1, [(100, 0, "S< -"), (100, 0, "- S>")]))
  expect remedies(tab)
    == ["Pause for 1:30 after Number 1 Covers everyone", "Find one more mic Covers everyone"]
  tab.click(css(".remedy:first-of-type"))
  expect summary(tab)[..2] == ["Every voice has a mic", "1 handover"]
  expect uncovered(tab).is_empty()
}

test "a dead microphone in the sample brings two pauses to try, and then mending it" {
  set_time_limit(120s)
  tab = open_tab("/")
  click_in_set_up(tab, "Mic 5 is working")
  expect summary(tab)[..2] == ["4 parts uncovered, none sung", "13 handovers"]
  expect uncovered(tab).all(it => it.contains(" speaks in "))
  expect remedies(tab) == [
    "Pause for 1:00 after All Aboard! Leaves 3 uncovered",
    "Pause for 1:00 after Havana After Dark Leaves 3 uncovered",
    "Mend mic 5 Covers everyone",
  ]
  tab.click(css(".remedy:first-of-type"))
  expect summary(tab)[4] == "Runs 41:40"
  expect tab.texts(css(".uncovered li strong")) == [
    "Noor speaks in All Aboard!",
    "Hugo speaks in Purser's Lament",
    "Noor speaks in Homeward Bound",
  ]
}

test "a missing dresser and a dead microphone are pointed out" {
  var show = quartet(2, [(100, 60, "S< - -"), (100, 60, "- S< -"), (100, 0, "- - S<")])
  show.dressers.clear()
  show.set_working(2, false)
  tab = open_show(show)
  expect uncovered(tab)[0] == "Bo sings in Number 2 There's no dresser to hand a mic over."
  expect remedies(tab)
    == ["Add a dresser stage left Covers everyone", "Mend mic 2 Leaves 1 uncovered"]
}

test "an edit takes away the offers that were made before it" {
  tab = open_show(quartet(1, [(100, 0, "S< S<")]))
  expect remedies(tab) == ["Find one more mic Covers everyone"]
  tab.click(cell("Cy", "Number 1"))
  tab.press("s")
  expect tab.count(css(".remedy")) == 0
  expect remedies(tab) == ["Find one more mic Leaves 1 uncovered"]
}

test "the pause that would help is after the last number that isn't skipped" {
  tab = open_show(skipping(quartet(1, [(100, 0, "S<"), (50, 5, "-"), (70, 0, "- S<")]), [1]))
  wait(2s)
  expect tab.texts(css(".remedy"))[0] == "Pause for 1:00 after Number 1 Covers everyone"
}
