// An edit changes no more parts than it has to, even when that takes new handovers.
import test_tabs { BrowserTab, css }
import ./driver {
  call_in_sick, candidate, cell, count_second_mics, enter_in_set_up, forecast, open_agreed_sample,
  standing, summary,
}

with test_tabs

// This fails the test if anyone is uncovered, or wears two microphones.
fn standing_if_covered(tab: BrowserTab) -> Text {
  expect count_second_mics(tab) == 0 and tab.count(css(".uncovered li")) == 0
  standing(tab)
}

test "a pin changes two parts" {
  tab = open_agreed_sample()
  tab.click(cell("Hugo", "Deckhand Stomp"))
  tab.type("Microphone", "Pinned to mic 5")
  expect standing_if_covered(tab) == "2 parts changed"
}

test "pinning Beto all night changes five parts" {
  set_time_limit(120s)
  tab = open_agreed_sample()
  tab.click(cell("Beto", "Lighthouse"))
  tab.click("Pin it all night")
  expect tab.count(css(`td[aria-label^="Beto in"][aria-label*="on mic 5, pinned to mic 5"]`)) == 5
  expect summary(tab)[..2] == ["Every voice has a mic", "11 handovers"]
  changes = [
    ("All Aboard!", "Beto", 2, 5), ("All Aboard!", "Esme", 5, 2),
    ("Captain's Welcome", "Beto", 2, 5), ("Deckhand Stomp", "Finn", 6, 5),
    ("Deckhand Stomp", "Jonas", 5, 6),
  ]
  expect tab.texts(css(".changed-parts li")) == changes.map(((number, name, agreed, tonight)) => {
    "{number} {name}'s part, played by {name} Agreed: mic {agreed}. Tonight: mic {tonight}."
  })
}

test "Luca goes on for Esme and changes no part, as his forecast says" {
  set_time_limit(120s)
  tab = open_agreed_sample()
  call_in_sick(tab, "Esme")
  expect forecast(tab, "Luca").contains("changes 0 parts")
  tab.click(candidate("Luca"))
  expect standing_if_covered(tab) == "Only the cue lists differ"
}

test "Esme goes on for Finn and changes two parts, counting her cut song" {
  set_time_limit(120s)
  tab = open_agreed_sample()
  call_in_sick(tab, "Finn")
  tab.click(candidate("Esme"))
  expect standing_if_covered(tab) == "2 parts changed" and summary(tab)[0] == "1 sung part cut"
}

test "a longer fitting changes no part" {
  tab = open_agreed_sample()
  enter_in_set_up(tab, "Fitting, in seconds", "80")
  expect standing_if_covered(tab) == "Only the cue lists differ"
}
