// Edits that should cost nothing leave the plot as the crew has learned it.
import test_tabs { BrowserTab, css, open_tab }
import ./driver { enter, summary }

with test_tabs

// The sample revue, with Odile as its only dresser.
fn without_pip() -> BrowserTab {
  tab = open_tab("/")
  tab.click("Set-up")
  tab.click("Remove Pip")
  tab
}

fn hard_night() -> BrowserTab {
  tab = without_pip()
  enter(tab, "Crossing, in seconds", "90")
  tab.click("Mic 4 is working")
  expect summary(tab)[..2] == ["1 sung part and 7 others uncovered", "8 handovers"]
  tab
}

fn set_up(tab: BrowserTab, field: Str, text: Str) {
  tab.click("Set-up")
  enter(tab, field, text)
}

fn read_screen(tab: BrowserTab, screen: Str, selector: Str) -> List<Text> {
  tab.click(screen)
  tab.texts(css(selector))
}

// A line for each performer, with their microphone in each of the twelve numbers.
fn grid(tab: BrowserTab) -> List<Text> {
  read_screen(tab, "Plot", "tbody td").chunks(12).map(row => row.join(" | "))
}

// The uncovered list, the table of handovers and the cues.
fn paperwork(tab: BrowserTab) -> List<Text> {
  read_screen(tab, "Plot", ".uncovered li")
    + read_screen(tab, "Handovers", "tbody td")
    + read_screen(tab, "Cue lists", ".presets li, .cues li, .returns li")
}

test "renaming a dresser on a hard night changes only her name" {
  set_time_limit(120s)
  tab = hard_night()
  (mics, papers) = (grid(tab), paperwork(tab))
  set_up(tab, "Name of Odile", "Odette")
  expect grid(tab) == mics
  expect paperwork(tab) == papers.map(it => it.replace("Odile", "Odette"))
}

test "renaming a dresser after a reload changes only her name" {
  set_time_limit(120s)
  tab = without_pip()
  (mics, papers) = (grid(tab), paperwork(tab))
  tab.reload()
  set_up(tab, "Name of Odile", "Odette")
  expect grid(tab) == mics
  expect paperwork(tab) == papers.map(it => it.replace("Odile", "Odette"))
}
