// Whatever tonight loses from the grid is told on the Plot screen, and on each wing's paper.
import test_tabs { BrowserTab, css, open_tab, wait }
import ./driver { call_in_sick, candidate, forecast, open_show, summary }
import ./rules/helpers { ana, bo, cy, di, quartet }
import ./rules/show { Wing }

with test_tabs

// The notices of one kind, which must be the same on both cue lists. This ends on the Plot screen.
fn printed(tab: BrowserTab, kind: Str) -> List<Text> {
  tab.click("Cue lists")
  sheets = Wing.all.map(wing => {
    notices = tab.texts(css(".wing-{wing.name} .notice"))
    notices.filter_map(it => it.strip_prefix("{kind}: ").map(rest => Text(rest)))
  })

  tab.click("Plot")
  expect sheets[0] == sheets[1]
  sheets[0]
}

// The cut parts, which must be the same on the screen as on paper.
fn cuts(tab: BrowserTab) -> List<Text> {
  on_paper = printed(tab, "Cut")
  expect tab.texts(css(".cut li strong")) == on_paper
  on_paper
}

fn is_trouble(tab: BrowserTab) -> Bool { tab.count(css(".verdict.is-trouble")) == 1 }

test "the songs that an understudy has to give up are counted and listed, until the return" {
  tab = open_tab("/")
  call_in_sick(tab, "Amara")
  expect forecast(tab, "Beto").starts_with("4 sung parts cut, ")
  expect not forecast(tab, "Beto").contains("All covered")
  tab.click(candidate("Beto"))
  expect summary(tab)[0] == "4 sung parts cut" and is_trouble(tab)
  expect cuts(tab) == [
    "Beto's sung part in All Aboard!",
    "Beto's sung part in Havana After Dark",
    "Beto's sung part in Lighthouse",
    "Beto's sung part in Homeward Bound",
  ]
  tab.click("Amara is back")
  expect summary(tab)[0] == "Every voice has a mic" and not is_trouble(tab)
  expect cuts(tab).is_empty()
}

test "a covered speech is cut if the understudy sings there, and a cut dance isn't trouble" {
  tab = open_tab("/")
  call_in_sick(tab, "Noor")
  tab.click(candidate("Mei"))
  expect summary(tab)[0] == "1 spoken part cut"
  expect cuts(tab) == ["Noor's spoken part in Homeward Bound"]
  tab.click("Undo")
  call_in_sick(tab, "Amara")
  tab.click(candidate("Imani"))
  expect summary(tab)[0] == "Every voice has a mic" and cuts(tab).is_empty()
}

test "cut parts are counted apart from uncovered ones, and no remedy hides them" {
  var show = quartet(1, [(100, 0, "S< S< T< S<")])
  show.send_on(ana, bo)
  show.send_on(cy, bo)
  tab = open_show(show)
  expect summary(tab)[0] == "1 sung part uncovered; 1 sung part and 1 spoken part cut"
  wait(2s)
  expect tab.texts(css(".remedy")) == ["Find one more mic Leaves 0 uncovered"]
}

test "a forecast counts the parts that an earlier understudy has already cut" {
  var show = quartet(2, [(100, 0, "S< S< S<")])
  show.send_on(ana, bo)
  tab = open_show(show)
  call_in_sick(tab, "Cy")
  expect forecast(tab, "Di") == "1 sung part cut, 0 handovers Best fit"
}
