import test_tabs { BrowserTab, css, wait }
import ../driver { enter, open_show }
import ../rules/helpers { quartet }
import ../rules/show { Wing }

with test_tabs

fn lines(tab: BrowserTab, wing: Wing, selector: Str) -> List<Text> {
  tab.texts(css(".wing-{wing.name} {selector}"))
}

test "each wing is told its own side of every kind of handover" {
  // Lou is stage left. The microphone goes left to left, to right, to right, and back to left.
  tab = open_show(quartet(1, [
    (100, 70, "S< - - -"), (100, 200, "- S< - -"), (100, 0, "- - S> -"), (150, 0, "-"),
    (100, 90, "- - - S>"), (100, 0, "S> - - -"),
  ]))
  tab.click("Cue lists")
  expect lines(tab, :left, ".cues li") == [
    "1:40 As Number 1 ends Mic 1 Lou takes it off Ana and fits it on Bo. Done by 2:40, with 0:10 to spare. Tight!",
    "4:30 As Number 2 ends Mic 1 Lou takes it off Bo, crosses over, fits it on Cy and comes back. Done by 6:00, with 1:50 to spare.",
    "9:00 1:10 into Number 3 Mic 1 Lou crosses over, moves it from Cy to Di and comes back. Done by 10:30, with 1:30 to spare.",
    "13:10 1:10 into Number 5 Mic 1 Lou crosses over, takes it off Di, brings it back and fits it on Ana. Done by 15:10, with 0:00 to spare. Tight!",
  ]
  expect lines(tab, :right, ".time") == ["4:30", "9:30", "13:40"]
  expect lines(tab, :right, ".moment")
    == ["As Number 2 ends", "As Number 4 starts", "As Number 5 ends"]
  expect lines(tab, :right, ".instruction") == [
    "Mic 1 Have Cy ready. Lou brings it over from Bo.",
    "Mic 1 Have Cy and Di ready. Lou comes over to move it.",
    "Mic 1 Have Di ready. Lou comes over to fetch it for Ana.",
  ]
  expect lines(tab, :left, ".presets li") == ["Mic 1 Ana"]
    and lines(tab, :right, ".presets li").is_empty()
  expect lines(tab, :right, ".returns li") == ["Mic 1 Ana"]
    and lines(tab, :left, ".returns li").is_empty()
}

test "the time to spare runs to the giver's next entrance, if that's the sooner" {
  tab = open_show(quartet(1, [(100, 85, "S< -"), (100, 0, "D< -"), (100, 0, "- S<")]))
  tab.click("Cue lists")
  expect lines(tab, :left, ".deadline") == ["Done by 2:40, with 0:25 to spare."]
  expect lines(tab, :right, ".cues li").is_empty()
}

test "the time to spare leaves the dresser time for their next handover" {
  tab = open_show(quartet(2, [(100, 125, "S< S<"), (100, 0, "- - S< S<")]))
  tab.click("Cue lists")
  expect lines(tab, :left, ".deadline")
    == ["Done by 2:40, with 0:05 to spare. Tight!", "Done by 3:40, with 0:05 to spare. Tight!"]
}

test "after an understudy goes on, the lists name them and say who's uncovered" {
  tab = open_show(quartet(1, [(100, 60, "S< - T>"), (100, 0, "- S< -")]))
  tab.click("Someone's sick")
  tab.type("Who's out?", "Bo")
  enter(tab, "Understudy's name", "Quinn")
  tab.click("Print cue lists")
  wait(1s)
  expect tab.is_visible("Print both lists")
  expect lines(tab, :left, ".instruction") == ["Mic 1 Lou takes it off Ana and fits it on Quinn."]
  for wing in Wing.all {
    expect lines(tab, wing, ".notice")
      == ["Quinn is on for Bo.", "Uncovered: Cy speaks in Number 1"]
  }
}

test "a printout has the two lists, and none of the controls" {
  tab = open_show(quartet(1, [(100, 0, "S<")]))
  tab.click("Cue lists")
  expect tab.is_visible("Print both lists") and tab.is_visible("Undo")
  tab.set_printing(true)
  expect tab.texts(css("h2")) == ["Stage left", "Stage right"]
  expect tab.texts(css(".cue-sheet")).all(it => it.ends_with("End of list"))
  expect not tab.is_visible("Print both lists") and not tab.is_visible("Undo")
}

test "a cue warns if pins put a second microphone on someone" {
  tab = open_show(quartet(2, [(100, 120, "S<1 S<2"), (100, 0, "S<2 S<1")]))
  tab.click("Cue lists")
  expect lines(tab, :left, ".cues li").size == 2
  expect lines(tab, :left, ".also") == ["Ana is wearing mic 1 as well."]
}
