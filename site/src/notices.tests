// Whatever tonight loses from the grid is told on the Plot screen, and on each wing's paper.
import test_tabs { BrowserTab, css, open_tab, wait }
import ./driver { call_in_sick, candidate, cell, doing, forecast, open_show, summary }
import ./rules/helpers { Recipe, Six, ana, bo, cy, is_played, quartet, skipping }
import ./rules/show { Show, Wing }

with test_tabs

// The notices of one kind, which must be the same on both cue lists. This ends on the Plot screen.
fn printed(tab: BrowserTab, kind: Str) -> List<Text> {
  tab.click("Cue lists")
  sheets = Wing.all.map(wing => {
    notices = tab.texts(css(".wing-{wing.name} .notice"))
    notices.filter_map(it => it.strip_prefix("{kind}: ").map(rest => Text(rest)))
  })

  tab.click("Plot")
  expect sheets[0] == sheets[1]
  sheets[0]
}

// The cut parts, which must be the same on the screen as on paper.
fn cuts(tab: BrowserTab) -> List<Text> {
  on_paper = printed(tab, "Cut")
  expect tab.texts(css(".cut li strong")) == on_paper
  on_paper
}

// The same for the pins that are set aside.
fn pins_set_aside(tab: BrowserTab) -> List<Text> {
  on_paper = printed(tab, "Set aside")
  expect tab.texts(css(".set-aside")).sorted() == on_paper.map(it => "Set aside: {it}").sorted()
  on_paper
}

fn is_trouble(tab: BrowserTab) -> Bool { tab.count(css(".verdict.is-trouble")) == 1 }

test "the songs that an understudy has to give up are counted and listed, until the return" {
  tab = open_tab("/")
  call_in_sick(tab, "Amara")
  expect forecast(tab, "Beto").starts_with("4 sung parts cut, ")
  expect not forecast(tab, "Beto").contains("All covered")
  tab.click(candidate("Beto"))
  expect summary(tab)[0] == "4 sung parts cut" and is_trouble(tab)
  expect cuts(tab) == [
    "Beto's sung part in All Aboard!",
    "Beto's sung part in Havana After Dark",
    "Beto's sung part in Lighthouse",
    "Beto's sung part in Homeward Bound",
  ]
  tab.click("Amara is back")
  expect summary(tab)[0] == "Every voice has a mic" and not is_trouble(tab)
  expect cuts(tab).is_empty()
}

test "a covered speech is cut if the understudy sings there, and a cut dance isn't trouble" {
  tab = open_tab("/")
  call_in_sick(tab, "Noor")
  tab.click(candidate("Mei"))
  expect summary(tab)[0] == "1 spoken part cut"
  expect cuts(tab) == ["Noor's spoken part in Homeward Bound"]
  expect tab.texts(css(".cut small")) == ["Mei plays another part in this number."]
  tab.click(css(".cut button"))
  expect tab.is_focused(cell("Noor", "Homeward Bound"))
  tab.click("Undo")
  call_in_sick(tab, "Amara")
  tab.click(candidate("Imani"))
  expect summary(tab)[0] == "Every voice has a mic" and cuts(tab).is_empty()
}

test "cut parts are counted apart from uncovered ones, and no remedy hides them" {
  var show = quartet(1, [(100, 0, "S< S< T< S<")])
  show.send_on(ana, bo)
  show.send_on(cy, bo)
  tab = open_show(show)
  expect summary(tab)[0] == "1 sung part uncovered; 1 sung part and 1 spoken part cut"
  wait(2s)
  expect tab.texts(css(".remedy")) == ["Find one more mic Leaves 0 uncovered"]
}

test "a forecast counts the parts that an earlier understudy has already cut" {
  var show = quartet(2, [(100, 0, "S< S< S<")])
  show.send_on(ana, bo)
  tab = open_show(show)
  call_in_sick(tab, "Cy")
  expect forecast(tab, "Di") == "1 sung part cut, 0 handovers Best fit"
}

test "a pin that gives way to the understudy's is forecast and printed, until the return" {
  tab = open_tab("/")
  tab.click(cell("Beto", "Lighthouse"))
  tab.press("p")
  betos = "sings on mic 5, pinned to mic 5, leaves stage right"
  expect doing(tab, "Beto", "Lighthouse") == betos
  call_in_sick(tab, "Amara")
  expect forecast(tab, "Beto").ends_with(", sets aside 1 pin")
  expect not forecast(tab, "Imani").contains("pin")
  tab.click(candidate("Beto"))
  expect pins_set_aside(tab) == ["Amara's pin on mic 1 in Lighthouse. Beto is pinned to mic 5."]
  tab.click("Amara is back")
  expect doing(tab, "Amara", "Lighthouse") == "sings on mic 1, pinned to mic 1, leaves stage left"
  expect doing(tab, "Beto", "Lighthouse") == betos
  expect pins_set_aside(tab).is_empty()
}

test "a pin that would be set aside doesn't affect the best fit" {
  tab = open_show(quartet(3, [(100, 0, "S<1 D<2 D< D<")]))
  call_in_sick(tab, "Ana")
  expect forecast(tab, "Bo") == "All covered, 0 handovers, cuts 1 dance, sets aside 1 pin Best fit"
  expect forecast(tab, "Cy") == "All covered, 0 handovers, cuts 1 dance Best fit"
}

test "an understudy's two parts and two pins don't clash in a number that's skipped" {
  var show = skipping(quartet(2, [(100, 0, "S<1 S<2"), (100, 0, "S<")]), [0])
  show.send_on(ana, bo)
  tab = open_show(show)
  expect tab.texts(css(".absence p")) == ["Bo is on for Ana."]
  expect cuts(tab).is_empty() and pins_set_aside(tab).is_empty() and not is_trouble(tab)
}

// Every sung or spoken part is played on a microphone, or is listed as uncovered or cut.
fn expect_every_voice(tab: BrowserTab, show: Show) {
  on_paper = printed(tab, "Uncovered")
  on_screen = tab.texts(css(".uncovered li strong"))
  var expected_cuts = List<Text>()
  for number in show.numbers {
    if number.is_skipped { continue }
    for owner in show.cast {
      part = number.parts.get(owner.id) else continue
      if part.role == :dances { continue }
      player = show.name_of(owner.understudy else owner.id)
      if not is_played(show, number, owner) {
        kind = if part.role == :sings { "sung" } else { "spoken" }
        expected_cuts.push("{owner.name}'s {kind} part in {number.title}")
      } else if not doing(tab, player, number.title).starts_with("{part.role.name} on mic") {
        line = "{player} {part.role.name} in {number.title}"
        expect on_screen.has(line) and on_paper.any(it => it.cut(',').0 == line)
      }
    }
  }

  for number in show.numbers.filter(it => it.is_skipped) {
    expect (on_screen + on_paper).all(it => not it.cut(',').0.ends_with(" in {number.title}"))
  }

  expect cuts(tab) == expected_cuts
  is_whole = expected_cuts.is_empty() and on_paper.is_empty()
  expect (summary(tab)[0] == "Every voice has a mic") == is_whole and is_trouble(tab) != is_whole
}

// Every pin is met, or is listed as uncovered or set aside.
fn expect_every_pin(tab: BrowserTab, show: Show) {
  on_paper = printed(tab, "Uncovered")
  on_screen = tab.texts(css(".uncovered li"))
  var expected = List<Text>()
  for number in show.numbers {
    if number.is_skipped { continue }
    for owner in show.cast {
      mic = number.parts.get(owner.id)?.pin else continue
      player = show.name_of(owner.understudy else owner.id)

      // This is like "sings on mic 2, pinned to mic 2, leaves stage left".
      [sound, pin, _] = doing(tab, player, number.title).split_text(", ").list()
        else panic("whoever plays a pinned part has a pin")
      if pin != "pinned to mic {mic}" {
        expected.push("{owner.name}'s pin on mic {mic} in {number.title}. {player} is {pin}.")
      } else if not sound.ends_with(" on mic {mic}") {
        line = "{player} {sound.cut(' ').0} in {number.title}"
        expect on_screen.any(it => it.starts_with("{line} Pinned to mic {mic},"))
        expect on_paper.has("{line}, pinned to mic {mic}")
      }
    }
  }

  expect pins_set_aside(tab) == expected
}

// Just the skipped numbers are named as skipped, and no cue is timed by one.
fn expect_every_skip(tab: BrowserTab, show: Show) {
  var titles = List<Text>()
  for number in show.numbers {
    if number.is_skipped { titles.push(number.title) }
  }

  expect printed(tab, "Skipped tonight") == titles
  tab.click("Cue lists")
  for moment in tab.texts(css(".moment")) {
    expect titles.all(it => not "{moment} ".contains("{it} "))
  }
}

test "every voice, pin and skip in the grid is accounted for, on the screen and on paper" (
  recipe: Recipe,
  absences: [(Six, Six); 2],
) {
  set_time_limit(120s)
  show = recipe.show_with(absences)
  tab = open_show(show)
  expect_every_voice(tab, show)
  expect_every_pin(tab, show)
  expect_every_skip(tab, show)
}
