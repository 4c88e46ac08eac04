// Edits that should cost nothing leave the plot as the crew has learned it.
import test_tabs { BrowserTab, css, open_tab }
import ./driver { enter, enter_in_set_up, open_show, summary }
import ./rules/helpers { quartet }

with test_tabs

// The sample revue, with Odile as its only dresser.
fn without_pip() -> BrowserTab {
  tab = open_tab("/")
  tab.click("Set-up")
  tab.click("Remove Pip")
  tab
}

fn hard_night() -> BrowserTab {
  tab = without_pip()
  enter(tab, "Crossing, in seconds", "90")
  tab.click("Mic 4 is working")
  expect summary(tab)[..2] == ["1 sung part and 7 others uncovered", "8 handovers"]
  tab
}

fn send_on_quinn_for_beto(tab: BrowserTab) {
  tab.click("Someone's sick")
  tab.type("Who's out?", "Beto")
  enter(tab, "Understudy's name", "Quinn")
}

fn read_screen(tab: BrowserTab, screen: Str, selector: Str) -> List<Text> {
  tab.click(screen)
  tab.texts(css(selector))
}

// A line for each performer, with their microphone in each of the twelve numbers.
fn grid(tab: BrowserTab) -> List<Text> {
  read_screen(tab, "Plot", "tbody td").chunks(12).map(row => row.join(" | "))
}

// The uncovered list, the table of handovers and the cues.
fn paperwork(tab: BrowserTab) -> List<Text> {
  read_screen(tab, "Plot", ".uncovered li")
    + read_screen(tab, "Handovers", "tbody td")
    + read_screen(tab, "Cue lists", ".presets li, .cues li, .returns li")
}

test "renaming a dresser on a hard night changes only her name" {
  set_time_limit(120s)
  tab = hard_night()
  (mics, papers) = (grid(tab), paperwork(tab))
  enter_in_set_up(tab, "Name of Odile", "Odette")
  expect grid(tab) == mics
  expect paperwork(tab) == papers.map(it => it.replace("Odile", "Odette"))
}

test "renaming a dresser after a reload changes only her name" {
  set_time_limit(120s)
  tab = without_pip()
  (mics, papers) = (grid(tab), paperwork(tab))
  tab.reload()
  enter_in_set_up(tab, "Name of Odile", "Odette")
  expect grid(tab) == mics
  expect paperwork(tab) == papers.map(it => it.replace("Odile", "Odette"))
}

test "an outsider steps into exactly the sick performer's place on a hard night" {
  set_time_limit(120s)
  tab = hard_night()
  (mics, papers) = (grid(tab), paperwork(tab))
  send_on_quinn_for_beto(tab)
  after = grid(tab)

  // Beto's row is the second, and Quinn's is added at the end.
  expect after[0] == mics[0] and after[2..14] == mics[2..] and after[14] == mics[1]
  expect paperwork(tab) == papers.map(it => it.replace("Beto", "Quinn"))
}

test "when the performer is back, the plot is the one from before" {
  set_time_limit(120s)
  tab = without_pip()
  (mics, papers) = (grid(tab), paperwork(tab))
  send_on_quinn_for_beto(tab)
  if each(false, true) { tab.reload() }
  tab.click("Plot")
  tab.click("Beto is back")
  expect grid(tab)[..14] == mics
  expect paperwork(tab) == papers
}

// In this test and the next, the search finds nothing better to do with the five seconds.
test "a longer pause on a hard night takes nobody's microphone away" {
  set_time_limit(120s)
  tab = hard_night()
  mics = grid(tab)
  enter_in_set_up(tab, "Pause after Havana After Dark", "0:50")
  expect summary(tab)[..2] == ["1 sung part and 7 others uncovered", "8 handovers"]
  expect grid(tab) == mics
}

test "a longer number that gains nothing leaves every part on its microphone" {
  set_time_limit(120s)
  tab = without_pip()
  (mics, figures) = (grid(tab), summary(tab)[..2])
  enter_in_set_up(tab, "Running time of Havana After Dark", "4:05")
  expect summary(tab)[..2] == figures
  expect grid(tab) == mics
}

test "more time is still put to use" {
  set_time_limit(120s)
  tab = open_show(quartet(1, [(120, 59, "S< -"), (120, 0, "- S<")]))
  expect summary(tab)[..2] == ["1 sung part uncovered", "0 handovers"]
  enter_in_set_up(tab, "Pause after Number 1", "1:00")
  expect summary(tab)[..2] == ["Every voice has a mic", "1 handover"]
  expect read_screen(tab, "Handovers", "tbody td").join(" | ")
    == "2:00 | As Number 1 ends | Mic 1 | Ana | Bo | Stage left | Lou | 1:00 | 0:00 tight"
}
