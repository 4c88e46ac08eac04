import test_tabs { BrowserTab, css, open_tab }
import ../driver {
  best_fits, call_in_sick, candidate, cell, click_in_set_up, doing, enter, forecast, on_paper,
  open_agreed_sample, open_show, standing, summary,
}
import ../rules/helpers { quartet }
import ../rules/show { Wing }

with test_tabs

// Every list, in full.
fn paper(tab: BrowserTab) -> List<Text> { on_paper(tab, ".cue-sheet") }

test "the agreed plot comes back when a dead microphone is mended, even after a reload" {
  tab = open_agreed_sample()
  agreed = paper(tab)
  click_in_set_up(tab, "Mic 5 is working")
  expect paper(tab) != agreed
  tab.reload()
  click_in_set_up(tab, "Mic 5 is working")
  expect paper(tab) == agreed and standing(tab) == "As agreed"
}

test "it comes back when a performer does" {
  tab = open_agreed_sample()
  agreed = paper(tab)
  call_in_sick(tab, "Celeste")
  tab.click(candidate("Imani"))
  tab.click("Celeste is back")
  expect paper(tab) == agreed and standing(tab) == "As agreed"
}

test "it comes back under a new dresser's name" {
  tab = open_agreed_sample()
  agreed = paper(tab)
  tab.click("Set-up")
  tab.click("Remove Pip")
  tab.click("Add a dresser")
  tab.type("Wing of Dresser 2", "Stage right")
  expect paper(tab) == agreed.map(it => it.replace("Pip", "Dresser 2"))
  expect standing(tab) == "As agreed"
}

test "agreeing can be undone" {
  tab = open_agreed_sample()
  expect tab.is_visible("Drop the agreed plot")
  tab.click("Undo")
  expect not tab.is_visible("Drop the agreed plot") and tab.is_disabled("Undo")
}

test "another tab's agreement isn't lost to an edit here" {
  tab = open_tab("/")
  other = open_agreed_sample()
  click_in_set_up(tab, "Mic 5 is working")
  click_in_set_up(other, "Mic 5 is working")
  expect tab.is_visible("Drop the agreed plot") and summary(tab)[1] == "11 handovers"
  expect paper(tab) == paper(open_tab("/", browser: "laptop"))
}

// The changed parts, which the grid must have marked as many cells for.
fn changes(tab: BrowserTab) -> List<Text> {
  listed = tab.texts(css(".changed-parts li"))
  expect tab.count(css("td.is-changed")) == tab.count(css(".changed-parts button:not(:disabled)"))
  listed
}

fn type_in(tab: BrowserTab, performer: Str, number: Str, key: Str) {
  tab.click(cell(performer, number))
  tab.press(key)
}

test "a part that's deleted and one that's added have both changed, until they're agreed" {
  tab = open_agreed_sample()
  type_in(tab, "Noor", "Purser's Lament", "delete")
  type_in(tab, "Noor", "Sirens", "s")
  expected: List<Text> = [
    "Purser's Lament Noor's part, played by nobody Agreed: mic 9. Tonight: none.",
    "Sirens Noor's part, played by Noor Agreed: none. Tonight: mic 9.",
  ]
  expect changes(tab) == expected and standing(tab) == "2 parts changed"
  for wing in Wing.all {
    expect marked(tab, wing).is_empty() and dropped(tab, wing).is_empty()
  }

  expect doing(tab, "Noor", "Purser's Lament") == "off, changed from mic 9 to none"
  tab.click(css(".changed-parts li:first-child button"))
  expect tab.is_focused(cell("Noor", "Purser's Lament"))
  tab.click("Agree this plot")
  expect changes(tab).is_empty() and standing(tab) == "As agreed"
  tab.click("Undo")
  expect changes(tab) == expected
}

test "changes are in tonight's running order, with those of removed numbers and people last" {
  tab = open_show(quartet(4, [(100, 0, "S<1"), (100, 0, "S<1 S<2 T<3"), (100, 0, "- - S<3 S<4")]))
  tab.click("Agree this plot")
  call_in_sick(tab, "Cy")
  tab.click(candidate("Di"))
  tab.click("Set-up")
  for name in ["Number 1", "Ana"] { tab.click("Remove {name}") }
  enter(tab, "Title of Number 2", "Duet")
  click_in_set_up(tab, "Mic 3 is working")
  expect changes(tab) == [
    "Duet Cy's part, played by Di Agreed: mic 3. Tonight: none.",
    "Duet Ana's part, played by nobody Agreed: mic 1. Tonight: none.",
    "Number 3 Cy's part, played by Di Agreed: mic 3. Tonight: mic 4.",
    "Number 3 Di's part, played by nobody Agreed: mic 4. Tonight: none.",
    "Number 1 (removed) Ana's part, played by nobody Agreed: mic 1. Tonight: none.",
  ]
}

test "a show that has been emptied still lists its changes, and can drop the agreed plot" {
  tab = open_show(quartet(1, [(100, 0, "S<")]))
  tab.click("Agree this plot")
  click_in_set_up(tab, "Remove Number 1")
  expect changes(tab).size == 1 and standing(tab) == "1 part changed"
  tab.click("Drop the agreed plot")
  expect changes(tab).is_empty() and standing(tab) == ""
}

fn marked(tab: BrowserTab, wing: Wing) -> List<Text> {
  on_paper(tab, ".wing-{wing.name} li:has(.stamp)")
}

fn dropped(tab: BrowserTab, wing: Wing) -> List<Text> {
  on_paper(tab, ".wing-{wing.name} .not-tonight li")
}

test "just after agreeing, nothing is listed or marked" {
  tab = open_tab("/")
  unagreed = paper(tab)
  expect standing(tab) == ""
  tab.click("Agree this plot")
  expect standing(tab) == "As agreed" and changes(tab).is_empty() and paper(tab) == unagreed
}

test "an outsider changes no part, but the lines that name them are new" {
  tab = open_agreed_sample()
  call_in_sick(tab, "Beto")
  enter(tab, "Understudy's name", "Quinn")
  expect changes(tab).is_empty() and standing(tab) == "Only the cue lists differ"
  expect paper(tab).size == 2
  for wing in Wing.all {
    lines = on_paper(tab, ".wing-{wing.name} :is(.presets, .cues, .returns) li")
    expect marked(tab, wing) == lines.filter(it => it.contains("Quinn"))
  }

  expect on_paper(tab, ".stamp") == ["New", "New", "New", "New", "New"]
  expect dropped(tab, :left) == ["5:40 Mic 2 Have Esme ready. Pip brings it over from Beto."]
  expect dropped(tab, :right) == [
    "Before the show: Mic 2 Beto",
    "5:40 Mic 2 Pip takes it off Beto, crosses over, fits it on Esme and comes back.",
    "12:25 Mic 5 Pip takes it off Jonas and fits it on Beto.",
    "After the show: Mic 5 Beto",
  ]

  tab.click("Beto is back")
  expect standing(tab) == "As agreed" and tab.texts(css("tbody th")).last() == "Quinn"
  tab.click("Set-up")
  for field in ["Name of Odile", "Name of Esme", "Title of Sirens"] {
    enter(tab, field, "{field.size} new")
    expect standing(tab) == "As agreed"
  }
}

test "cues that a longer number has put off say when they were" {
  tab = open_agreed_sample()
  tab.click("Set-up")
  enter(tab, "Running time of Storm Ballet", "3:10")
  expect standing(tab) == "Only the cue lists differ"
  expect on_paper(tab, ".wing-left .is-marked :is(.time, .stamp)")
    == ["29:55", "was 29:25", "31:35", "was 31:05", "32:15", "was 31:45"]
  expect on_paper(tab, ".wing-right .is-marked :is(.time, .stamp)")
    == ["29:55", "was 29:25", "29:55", "was 29:25", "30:55", "was 30:25"]
  expect on_paper(tab, ".stamp").size == 6 and on_paper(tab, ".not-tonight").is_empty()
  expect changes(tab).is_empty()
  tab.click("Set-up")
  enter(tab, "Running time of Storm Ballet", "2:40")
  expect standing(tab) == "As agreed"
}

test "lines for people who have gone are under Not tonight, with tonight's names for the rest" {
  tab = open_show(quartet(1, [(100, 60, "S<"), (100, 0, "- S<")]))
  tab.click("Agree this plot")
  tab.click("Set-up")
  enter(tab, "Name of Ana", "Annie")
  enter(tab, "Name of Lou", "Louis")
  tab.click("Remove Bo")
  expect marked(tab, :left) == ["Mic 1 Annie New"]
  expect dropped(tab, :left)
    == ["1:40 Mic 1 Louis takes it off Annie and fits it on Bo.", "After the show: Mic 1 Bo"]
}

test "printing adds a page for the sound desk if a part has changed" {
  tab = open_agreed_sample()
  type_in(tab, "Noor", "Sirens", "s")
  listed = changes(tab)
  tab.click("Cue lists")
  tab.set_printing(true)
  expect tab.texts(css("h2")) == ["Stage left", "Stage right", "Sound desk"]
  expect tab.texts(css(".desk-sheet li")) == listed and listed.size == 1
}

test "a microphone that isn't needed stays in the rack, until the agreed plot is dropped" {
  tab = open_agreed_sample()
  agreed = paper(tab)
  click_in_set_up(tab, "Add a mic")
  expect standing(tab) == "As agreed" and summary(tab)[1] == "11 handovers" and paper(tab) == agreed
  tab.click("Drop the agreed plot")
  expect standing(tab) == "" and summary(tab)[1] == "7 handovers" and changes(tab).is_empty()
  expect on_paper(tab, ".stamp, .not-tonight, .desk-sheet").is_empty()
  tab.click("Undo")
  expect standing(tab) == "As agreed" and summary(tab)[1] == "11 handovers" and paper(tab) == agreed
}

test "a spare takes a dead microphone's five parts, and nothing else changes" {
  tab = open_agreed_sample()
  click_in_set_up(tab, "Mic 5 is working")
  uncovered = tab.texts(css(".uncovered li strong"))
  expect uncovered.size <= 4 and uncovered.all(it => it.contains(" speaks in "))
  click_in_set_up(tab, "Add a mic")
  expect summary(tab)[..2] == ["Every voice has a mic", "11 handovers"]
  expect standing(tab) == "5 parts changed"
  parts = [
    ("All Aboard!", "Esme"), ("Deckhand Stomp", "Jonas"), ("Havana After Dark", "Beto"),
    ("Lighthouse", "Beto"), ("Homeward Bound", "Beto"),
  ]
  expect changes(tab) == parts.map(
    ((number, name)) => "{number} {name}'s part, played by {name} Agreed: mic 5. Tonight: mic 10."
  )

  expect on_paper(tab, ".stamp") == ["New", "New", "New", "New", "New"]
  expect on_paper(tab, ".wing-left :is(li.is-marked:not(:has(p)), .is-marked .instruction)")
    == ["Mic 10 Esme New", "Mic 10 Have Esme ready. Pip comes over to fetch it for Jonas."]
  expect on_paper(tab, ".wing-right :is(li.is-marked:not(:has(p)), .is-marked .instruction)") == [
    "Mic 10 Pip crosses over, takes it off Esme, brings it back and fits it on Jonas.",
    "Mic 10 Pip takes it off Jonas and fits it on Beto.",
    "Mic 10 Beto New",
  ]
  expect dropped(tab, :left) + dropped(tab, :right) == [
    "Before the show: Mic 5 Esme",
    "3:30 Mic 5 Have Esme ready. Pip comes over to fetch it for Jonas.",
    "2:50 Mic 5 Pip crosses over, takes it off Esme, brings it back and fits it on Jonas.",
    "12:25 Mic 5 Pip takes it off Jonas and fits it on Beto.",
    "After the show: Mic 5 Beto",
  ]
  expect on_paper(tab, ".desk-sheet li") == changes(tab)
}

test "an understudy from the cast changes her own part, sooner than wear a second microphone" {
  tab = open_agreed_sample()
  call_in_sick(tab, "Amara")
  expect forecast(tab, "Imani")
    == "All covered, 10 handovers, cuts 3 dances, changes 1 part Best fit"
  tab.click(candidate("Imani"))
  expect summary(tab)[1] == "10 handovers"
  expect changes(tab) == ["Sirens Imani's part, played by Imani Agreed: mic 3. Tonight: mic 1."]
  expect on_paper(tab, ":is(.presets li, .instruction, .returns li)")
      .filter(it => it.contains("Imani"))
    == ["Mic 1 Imani New", "Mic 1 Imani New"]
}

test "the README's example runs as shown: Kiki goes on for Celeste, and only the cue lists differ" {
  set_time_limit(120s)
  tab = open_agreed_sample()
  expect standing(tab) == "As agreed"
  call_in_sick(tab, "Celeste")
  expect best_fits(tab) == ["Kiki"]
  expect forecast(tab, "Kiki")
    == "All covered, 11 handovers, cuts 3 dances, changes 0 parts Best fit"
  tab.click(candidate("Kiki"))
  expect standing(tab) == "Only the cue lists differ"
  expect on_paper(tab, ".stamp") == ["New", "New", "New", "New", "New"]
  expect on_paper(tab, "li:has(.stamp)").all(it => it.contains("Kiki"))
  not_tonight = on_paper(tab, ".not-tonight li")
  expect not_tonight.size == 5 and not_tonight.all(it => it.contains("Celeste"))
  expect on_paper(tab, "h2") == ["Stage left", "Stage right"]
  tab.click("Celeste is back")
  expect standing(tab) == "As agreed"
}

test "the agreed plot travels in the show's file" {
  tab = open_agreed_sample()
  click_in_set_up(tab, "Mic 5 is working")
  listed = changes(tab)
  for item in ["Save to a file", "Start a new show"] {
    tab.click("More")
    tab.click(item)
  }

  expect standing(tab) == ""
  saved = tab.downloads()[0]
  tab.add_file(saved.name, "application/json", saved.body)
  tab.type(css("input[type=file]"), saved.name)
  expect changes(tab) == listed and not listed.is_empty()
  click_in_set_up(tab, "Mic 5 is working")
  expect standing(tab) == "As agreed"
}

test "the parts that an understudy would change don't affect the best fit" {
  tab = open_show(quartet(2, [(100, 0, "S<"), (100, 0, "- S<")]))
  tab.click("Agree this plot")
  call_in_sick(tab, "Ana")
  expect tab.texts(css(".candidates button")) == [
    "Bo All covered, 0 handovers, changes 1 part Best fit",
    "Cy All covered, 0 handovers, changes 0 parts Best fit",
    "Di All covered, 0 handovers, changes 0 parts Best fit",
  ]
}
