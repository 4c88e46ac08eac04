import test_tabs { BrowserTab, css, wait }
import ../driver { open_show }
import ../rules/helpers { quartet, skipping }

with test_tabs

// The microphone crosses from Ana to Bo between 1:40 and 3:10, and Lou is back at 3:40.
fn open_run() -> BrowserTab {
  tab = open_show(quartet(1, [(100, 130, "S< - T>"), (70, 0, "- S>")]))
  tab.click("Run-through")
  tab
}

// What the drawing shows of Ana, Bo, Cy, Lou and the microphone. Di isn't in the show.
fn figures_at(tab: BrowserTab, time: Int) -> Text {
  tab.type("Time in the show", "{time}")
  List
    .filled_by(
      tab.count(css(".figure")),
      i => tab.name_of(css(".stage-plan > g:nth-of-type({i + 2})")),
    )
    .join("; ")
}

test "the plan shows where everyone is, through a handover across the stage" {
  tab = open_run()
  waiting = "Ana in the left wing; Bo in the right wing; Cy in the right wing"
  expect figures_at(tab, 99)
    == "Ana on stage; Bo in the right wing; Cy on stage, uncovered; Lou in the left wing; Mic 1 on Ana"
  expect figures_at(tab, 100) == "{waiting}; Lou in the left wing; Mic 1 changing hands"
  expect figures_at(tab, 145) == "{waiting}; Lou crossing; Mic 1 changing hands"
  expect tab.attribute(css(".dresser"), "style")?.contains("600px") == true
  expect tab.texts(css(".under-way li")) == ["Mic 1 Ana to Bo, by Lou. 0:45 to go."]
  expect tab.texts(css(".now")) == ["2:25 0:45 after Number 1"]
  expect figures_at(tab, 189) == "{waiting}; Lou in the right wing; Mic 1 changing hands"
  expect figures_at(tab, 190) == "{waiting}; Lou crossing; Mic 1 on Bo"
  expect figures_at(tab, 230)
    == "Ana in the left wing; Bo on stage; Cy in the right wing; Lou in the left wing; Mic 1 on Bo"
}

test "it plays, pauses, stops at the curtain and plays again from the top" {
  tab = open_run()
  tab.click("Play")
  wait(1025ms)
  tab.click("Pause")
  wait(1s)
  expect tab.value("Time in the show") == "20"
  tab.click("Next handover")
  expect tab.value("Time in the show") == "100" and tab.is_disabled("Next handover")
  tab.click("Play")
  wait(20s)
  expect tab.texts(css(".now")) == ["5:00 As Number 2 ends"]
  tab.click("Play")
  wait(125ms)
  expect tab.value("Time in the show") == "2"
}

test "there's nothing to play in an empty show" {
  tab = open_show(quartet(1, []))
  tab.click("Run-through")
  expect tab.is_disabled("Play")
}

test "a skipped number is left out" {
  tab = open_show(skipping(quartet(1, [(100, 10, "S<"), (50, 5, "- S<"), (70, 0, "S<")]), [1]))
  tab.click("Run-through")
  expect tab.texts(css(".block")) == ["Number 1", "Number 3"]
  expect figures_at(tab, 110) == "Ana on stage; Lou in the left wing; Mic 1 on Ana"
  expect tab.texts(css(".now")) == ["1:50 As Number 3 starts"]
}
