// An edit changes no more parts than it has to, even when that takes new handovers.
import test_tabs { BrowserTab, css, open_tab }
import ./driver { call_in_sick, candidate, cell, enter, forecast, summary }

with test_tabs

fn agreed_sample() -> BrowserTab {
  tab = open_tab("/")
  tab.click("Agree this plot")
  tab
}

// How the plot differs from the agreed one. Nobody may be uncovered, or wear two microphones.
fn standing(tab: BrowserTab) -> Text {
  tab.click("Cue lists")
  expect tab.count(css(".also")) == 0
  tab.click("Plot")
  expect tab.count(css(".uncovered li")) == 0
  tab.texts(css(".summary .agreement")).join("; ")
}

test "a pin changes two parts" {
  tab = agreed_sample()
  tab.click(cell("Hugo", "Deckhand Stomp"))
  tab.type("Microphone", "Pinned to mic 5")
  expect standing(tab) == "2 parts changed"
}

test "Luca goes on for Esme and changes no part, as his forecast says" {
  set_time_limit(120s)
  tab = agreed_sample()
  call_in_sick(tab, "Esme")
  expect forecast(tab, "Luca").contains("changes 0 parts")
  tab.click(candidate("Luca"))
  expect standing(tab) == "Only the cue lists differ"
}

test "Esme goes on for Finn and changes two parts, counting her cut song" {
  set_time_limit(120s)
  tab = agreed_sample()
  call_in_sick(tab, "Finn")
  tab.click(candidate("Esme"))
  expect standing(tab) == "2 parts changed" and summary(tab)[0] == "1 sung part cut"
}

test "a longer fitting changes no part" {
  tab = agreed_sample()
  tab.click("Set-up")
  enter(tab, "Fitting, in seconds", "80")
  expect standing(tab) == "Only the cue lists differ"
}

test "skipping Purser's Lament moves one other part, agreed or not" {
  set_time_limit(120s)
  is_agreed = each(false, true)
  tab = if is_agreed { agreed_sample() } else { open_tab("/") }
  others = css("tbody td:not(:nth-of-type(7))")
  before = tab.texts(others)
  tab.click("Set-up")
  tab.click("Skip tonight: Purser's Lament")
  expect standing(tab) == if is_agreed { "4 parts changed" } else { "" }
  after = tab.texts(others)
  expect List.filled_by(before.size, at => at).count(at => after[at] != before[at]) == 1
}
