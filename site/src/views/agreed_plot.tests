import test_tabs { BrowserTab, css, open_tab }
import ../driver { call_in_sick, candidate, summary }

with test_tabs

fn agreed_sample() -> BrowserTab {
  tab = open_tab("/")
  tab.click("Agree this plot")
  tab
}

fn set_up(tab: BrowserTab, control: Str) {
  tab.click("Set-up")
  tab.click(control)
  tab.click("Plot")
}

// Both cue lists, in full. This ends on the Plot screen.
fn paper(tab: BrowserTab) -> List<Text> {
  tab.click("Cue lists")
  sheets = tab.texts(css(".cue-sheet"))
  tab.click("Plot")
  sheets
}

test "the agreed plot comes back when a dead microphone is mended, even after a reload" {
  tab = agreed_sample()
  agreed = paper(tab)
  set_up(tab, "Mic 5 is working")
  expect paper(tab) != agreed
  tab.reload()
  set_up(tab, "Mic 5 is working")
  expect paper(tab) == agreed
}

test "it comes back when a performer does" {
  tab = agreed_sample()
  agreed = paper(tab)
  call_in_sick(tab, "Celeste")
  tab.click(candidate("Imani"))
  tab.click("Celeste is back")
  expect paper(tab) == agreed
}

test "it comes back under a new dresser's name" {
  tab = agreed_sample()
  agreed = paper(tab)
  tab.click("Set-up")
  tab.click("Remove Pip")
  tab.click("Add a dresser")
  tab.type("Wing of Dresser 2", "Stage right")
  expect paper(tab) == agreed.map(it => it.replace("Pip", "Dresser 2"))
}

test "agreeing can be undone" {
  tab = agreed_sample()
  expect tab.is_visible("Drop the agreed plot")
  tab.click("Undo")
  expect not tab.is_visible("Drop the agreed plot") and tab.is_disabled("Undo")
}

test "another tab's agreement isn't lost to an edit here" {
  tab = open_tab("/")
  other = agreed_sample()
  set_up(tab, "Mic 5 is working")
  set_up(other, "Mic 5 is working")
  expect tab.is_visible("Drop the agreed plot") and summary(tab)[1] == "11 handovers"
  expect paper(tab) == paper(open_tab("/", browser: "laptop"))
}
