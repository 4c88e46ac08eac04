// Skipping a number for the night, from its switch to the paper.
import test_tabs { BrowserTab, css, open_tab }
import ./driver {
  call_in_sick, candidate, cell, click_in_set_up, count_second_mics, doing, enter, enter_in_set_up,
  forecast, on_paper, open_agreed_sample, open_show, standing, summary,
}
import ./rules/helpers { big_show, quartet }
import ./rules/sample
import ./screens { Screen }

with test_tabs

// Skips the number, or puts it back.
fn flip(tab: BrowserTab, title: Str) { click_in_set_up(tab, "Skip tonight: {title}") }

// The notices, which must be the same on both cue lists.
fn notices(tab: BrowserTab) -> List<Text> {
  left = on_paper(tab, ".wing-left .notice")
  expect on_paper(tab, ".wing-right .notice") == left
  left
}

// The microphones that the grid shows in a column, counting from 1.
fn mics_in(tab: BrowserTab, column: Int) -> List<Text> {
  tab.texts(css("tbody td:nth-of-type({column})"))
}

const cue_words = ".cues :is(.time, .moment, .instruction)"

test "skipping Deckhand Stomp moves the later cues up, and changes no other part" {
  tab = open_tab("/")
  others = List.filled_by(12, at => at + 1).filter(column => column != 4)
  mics = others.map(column => mics_in(tab, column))
  cues = on_paper(tab, ".wing-left {cue_words}")
  flip(tab, "Deckhand Stomp")
  expect summary(tab)[..2] == ["Every voice has a mic", "11 handovers"]
  expect summary(tab)[4..] == ["Runs 37:50", "1 number skipped"]
  expect others.map(column => mics_in(tab, column)) == mics
  expect on_paper(tab, ".wing-left {cue_words}")[..12] == cues[..12]
  expect on_paper(tab, ".wing-left .time")[4..] == ["16:55", "26:25", "28:05", "28:45"]
  expect on_paper(tab, ".wing-right .cues li").any(
    it => it.starts_with(
      "9:25 As Moon over Martinique ends Mic 5 Pip takes it off Jonas and fits it on Beto."
    )
  )
  expect notices(tab) == ["Skipped tonight: Deckhand Stomp"]
}

test "with a plot agreed, only the skipped parts change, and putting them back is as agreed" {
  tab = open_agreed_sample()
  agreed = on_paper(tab, ".cue-sheet")
  flip(tab, "Deckhand Stomp")
  changes = [("Finn", 6), ("Hugo", 8), ("Jonas", 5)].map(((name, mic)) => {
    "Deckhand Stomp (skipped) {name}'s part, played by nobody Agreed: mic {mic}. Tonight: none."
  })

  expect tab.texts(css(".changed-parts li")) == changes
  expect on_paper(tab, ".desk-sheet li") == changes
  expect on_paper(tab, ".desk-sheet .notice") == ["Skipped tonight: Deckhand Stomp"]
  expect on_paper(tab, ".wing-left .is-marked :is(.time, .stamp)").join(" ")
    == "16:55 was 19:55 26:25 was 29:25 28:05 was 31:05 28:45 was 31:45"
  expect on_paper(tab, ".wing-right .is-marked :is(.time, .stamp)").join(" ")
    == "9:25 was 12:25 10:25 was 13:25 26:25 was 29:25 26:25 was 29:25 27:25 was 30:25"
  expect on_paper(tab, ".stamp").size == 9 and on_paper(tab, ".not-tonight").is_empty()
  tab.reload()
  flip(tab, "Deckhand Stomp")
  expect summary(tab).last() == "As agreed" and on_paper(tab, ".cue-sheet") == agreed
  for screen in Screen.all {
    tab.click(screen.label)
    expect not tab.screen().replace("Skip tonight", "").lower_ascii().contains("skip")
  }
}

test "skipping the finale ends the show sooner, and moves a collection" {
  tab = open_tab("/")
  cues = on_paper(tab, cue_words)
  expect on_paper(tab, ".wing-left .returns li").has("Mic 9 Noor")
  flip(tab, "Homeward Bound")
  expect summary(tab)[1] == "11 handovers" and summary(tab)[4] == "Runs 36:15"
  expect on_paper(tab, cue_words) == cues
  expect on_paper(tab, ".wing-right .returns li").has("Mic 9 Noor")
  tab.click("Run-through")
  tab.type("Time in the show", "2175")
  expect tab.texts(css(".now")) == ["36:15 As Last Night at Sea ends"]
}

test "skipping Purser's Lament moves one other part, agreed or not" {
  set_time_limit(120s)
  is_agreed = each(false, true)
  tab = if is_agreed { open_agreed_sample() } else { open_tab("/") }
  others = css("tbody td:not(:nth-of-type(7))")
  before = tab.texts(others)
  flip(tab, "Purser's Lament")
  expect count_second_mics(tab) == 0 and tab.count(css(".uncovered li")) == 0
  expect standing(tab) == if is_agreed { "4 parts changed" } else { "" }
  after = tab.texts(others)
  expect List.filled_by(before.size, at => at).count(at => after[at] != before[at]) == 1
}

test "a skip in a show of thirty uncovers nobody" {
  set_time_limit(120s)
  tab = open_show(big_show(14, 30, 30, 20, 6, 8))
  if each(false, true) { tab.click("Agree this plot") }
  tab.click("Set-up")
  tab.click("Skip tonight: N26")
  expect summary(tab)[0] == "Every voice has a mic" and summary(tab)[4] == "Runs 104:45"
}

test "a skipped number stays in the grid with its parts and pins, and can't be edited" {
  tab = open_tab("/")
  (amaras, usual) = (cell("Amara", "Homeward Bound"), doing(tab, "Amara", "Homeward Bound"))
  flip(tab, "Homeward Bound")
  expect tab.texts(css("th.is-skipped")) == ["12 · Skipped Homeward Bound"]
  expect tab.count(css("td.is-skipped .pill")) == 14 and tab.count(css(".is-skipped .is-live")) == 0
  tab.click(amaras)
  for key in ["d", "p", "r", "delete"] {
    tab.press(key)
    expect doing(tab, "Amara", "Homeward Bound")
      == "skipped, usually sings, pinned to mic 1, leaves stage left"
  }

  expect tab.texts(amaras) == ["1"] and tab.count(css("td.is-skipped .pin")) == 1
  expect tab.count(css(".inspector :is(.segmented, select)")) == 0
  tab.click("Undo")
  expect tab.is_disabled("Undo") and doing(tab, "Amara", "Homeward Bound") == usual
}

test "nobody can be added to a skipped number, until it's put back" {
  tab = open_show(quartet(1, [(100, 0, "-")]))
  for expected in ["skipped, usually off", "sings on mic 1, leaves stage left"] {
    flip(tab, "Number 1")
    tab.click(cell("Ana", "Number 1"))
    tab.press("s")
    expect doing(tab, "Ana", "Number 1") == expected
  }
}

test "a skipped part isn't uncovered" {
  tab = open_tab("/")
  tab.click("Set-up")
  tab.click("Mic 1 is working")
  tab.click("Plot")
  titles = [
    "All Aboard!",
    "Moon over Martinique",
    "Havana After Dark",
    "Lighthouse",
    "Homeward Bound",
  ]
  for count in [5, 4, 5] {
    songs = titles[..count].map(it => "Amara sings in {it}")
    expect tab.texts(css(".uncovered li strong")).filter(it => it.contains("Amara")) == songs
    expect notices(tab).filter(it => it.contains("Amara"))
      == songs.map(it => "Uncovered: {it}, pinned to mic 1")
    flip(tab, "Homeward Bound")
  }
}

test "a forecast doesn't count a skipped part as cut" {
  tab = open_tab("/")
  call_in_sick(tab, "Celeste")
  expect forecast(tab, "Imani").starts_with("1 sung part cut")
  tab.click("Cancel")
  flip(tab, "Sirens")
  call_in_sick(tab, "Celeste")
  expect not forecast(tab, "Imani").contains(" cut,")
  expect forecast(tab, "Imani").contains(", cuts 3 dances")
}

test "a plot can be agreed with a number skipped, and putting it back is then a change" {
  tab = open_tab("/")
  cues = on_paper(tab, cue_words)
  flip(tab, "Last Night at Sea")
  expect summary(tab)[4] == "Runs 37:35" and on_paper(tab, cue_words) == cues
  tab.click("Agree this plot")
  expect summary(tab)[5..] == ["1 number skipped", "As agreed"]
  flip(tab, "Last Night at Sea")
  expect tab.texts(css(".changed-parts li"))
    == [("Finn", 2), ("Jonas", 3), ("Luca", 7), ("Mei", 8)].map(((name, mic)) => {
      "Last Night at Sea {name}'s part, played by {name} Agreed: none. Tonight: mic {mic}."
    })

  tab.click("Undo")
  expect summary(tab)[5..] == ["1 number skipped", "As agreed"]
}

test "every number can be skipped, travel in a file, and be put back in another order" {
  set_time_limit(120s)
  titles = sample.revue().numbers.map(it => it.title)
  tab = open_agreed_sample()
  for title in titles { flip(tab, title) }
  for screen in Screen.all {
    tab.click(screen.label)
    expect summary(tab)[..2] == ["Every voice has a mic", "0 handovers"]
    expect summary(tab)[4..6] == ["Runs 0:00", "12 numbers skipped"]
  }

  for item in ["Save to a file", "Start a new show"] {
    tab.click("More")
    tab.click(item)
  }

  saved = tab.downloads()[0]
  tab.add_file(saved.name, "application/json", saved.body)
  tab.type(css("input[type=file]"), saved.name)
  expect notices(tab) == titles.map(it => "Skipped tonight: {it}")
  tab.click("Set-up")
  expect titles.all(it => tab.is_checked("Skip tonight: {it}"))
  for turn in 0..12 { flip(tab, titles[turn * 5 % 12]) }
  expect summary(tab)[4..] == ["Runs 40:50", "As agreed"]
}

test "a skip can be undone and redone" {
  tab = open_show(quartet(1, [(100, 0, "S<")]))
  tab.click("Set-up")
  tab.click("Skip tonight: Number 1")
  tab.click("Undo")
  expect not tab.is_checked("Skip tonight: Number 1") and tab.is_disabled("Undo")
  tab.click("Redo")
  expect tab.is_checked("Skip tonight: Number 1") and summary(tab)[4] == "Runs 0:00"
}

test "two tabs' skips both count, and lock a cell that the other has chosen" {
  tab = open_show(quartet(1, [(100, 0, "S<"), (100, 0, "S<")]))
  other = open_tab("/")
  other.click(cell("Ana", "Number 1"))
  flip(tab, "Number 1")
  other.press("d")
  flip(other, "Number 2")
  expect notices(tab) == ["Skipped tonight: Number 1", "Skipped tonight: Number 2"]
  expect doing(tab, "Ana", "Number 1") == "skipped, usually sings, leaves stage left"
}

test "a reprise with the same title isn't taken for the number that's skipped" {
  tab = open_show(quartet(1, [(100, 0, "S<"), (100, 0, "S<")]))
  flip(tab, "Number 2")
  tab.click("Set-up")
  enter(tab, "Title of Number 2", "Number 1")
  expect notices(tab) == ["Skipped tonight: Number 1 (number 2 in the running order)"]
}

test "the interval stays when the number before it is skipped" {
  set_time_limit(120s)
  tab = open_tab("/")
  enter_in_set_up(tab, "Pause after Havana After Dark", "15:00")
  expect summary(tab)[4] == "Runs 55:05"
  expect on_paper(tab, ".wing-right .time").reversed()[..3] == ["44:40", "43:40", "43:40"]
  others = List.filled_by(12, at => at + 1).filter(column => column != 6)
  mics = others.map(column => mics_in(tab, column))
  flip(tab, "Havana After Dark")
  expect summary(tab)[4] == "Runs 51:05" and others.map(column => mics_in(tab, column)) == mics
  expect on_paper(tab, ".wing-right .time").reversed()[..3] == ["40:40", "39:40", "39:40"]
  expect on_paper(tab, ".moment").all(it => not it.contains("Havana"))
  for (time, total) in [("5:00", "41:05"), ("4:59", "36:05")] {
    enter_in_set_up(tab, "Pause after Havana After Dark", time)
    expect summary(tab)[4] == "Runs {total}"
  }

  tab.click("Set-up")
  expect tab.has_text(css(".running-order"), "A pause of 5:00 or more is an interval.")
}

test "the interval goes if no number is played before it, or none after it" {
  set_time_limit(120s)
  (first, last, total) = each((0, 5, "20:10"), (5, 11, "15:45"))
  tab = open_tab("/")
  enter_in_set_up(tab, "Pause after Havana After Dark", "15:00")
  for number in sample.revue().numbers[first..=last] { flip(tab, number.title) }
  expect summary(tab)[4] == "Runs {total}"
}

test "two skipped numbers keep both their intervals, and a removed one takes its own with it" {
  set_time_limit(120s)
  tab = open_tab("/")
  enter_in_set_up(tab, "Pause after Havana After Dark", "15:00")
  expect summary(tab)[0] == "Every voice has a mic"
  enter_in_set_up(tab, "Pause after Purser's Lament", "5.00")
  expect summary(tab)[0] == "Every voice has a mic" and summary(tab)[4] == "Runs 59:55"
  for title in ["Havana After Dark", "Purser's Lament"] {
    flip(tab, title)
    expect summary(tab)[0] == "Every voice has a mic"
  }

  expect summary(tab)[4] == "Runs 53:25"
  click_in_set_up(tab, "Remove Havana After Dark")
  expect summary(tab)[0] == "Every voice has a mic" and summary(tab)[4] == "Runs 38:25"
}

test "a skip outlasts an understudy and a new title, and putting it back is then as agreed" {
  set_time_limit(120s)
  tab = open_agreed_sample()
  call_in_sick(tab, "Amara")
  tab.click(candidate("Celeste"))
  expect summary(tab)[..2] == ["2 sung parts cut", "9 handovers"]
  expect standing(tab) == "6 parts changed"
  flip(tab, "Sirens")
  expect standing(tab) == "8 parts changed" and summary(tab)[1] == "8 handovers"
  tab.click("Amara is back")
  changed = css(".changed-parts li strong")
  expect tab.texts(changed) == List.filled(4, Text("Sirens (skipped)"))
  expect summary(tab)[1] == "10 handovers"

  (mics, cues) = (tab.texts(css("tbody td")), on_paper(tab, cue_words))
  enter_in_set_up(tab, "Title of Sirens", "Mermaids")
  expect tab.texts(css("tbody td")) == mics and on_paper(tab, cue_words) == cues
  expect tab.texts(changed) == List.filled(4, Text("Mermaids (skipped)"))
  expect on_paper(tab, ".notice") == List.filled(3, Text("Skipped tonight: Mermaids"))
  flip(tab, "Mermaids")
  expect standing(tab) == "As agreed"
}
