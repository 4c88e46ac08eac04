import test_tabs { css, open_tab }
import ../driver {
  best_fits, call_in_sick, candidate, cell, click_in_set_up, doing, enter, forecast, on_paper,
  open_show, summary,
}
import ../rules/helpers { Recipe, Six, is_played, quartet }
import ../rules/production { Production }
import ../rules/show { Id }

with test_tabs

test "an understudy from outside takes over the parts and pins, until the performer is back" {
  tab = open_show(quartet(2, [(100, 0, "S>2 S<")]))
  call_in_sick(tab, "Ana")
  enter(tab, "Understudy's name", "Quinn")
  expect doing(tab, "Quinn", "Number 1") == "sings on mic 2, pinned to mic 2, leaves stage right"
  expect doing(tab, "Ana", "Number 1") == "out tonight, usually sings"
  expect tab.texts(css("tbody th")) == ["Ana out tonight", "Bo", "Cy", "Di", "Quinn on for Ana"]
  tab.click("Ana is back")
  expect doing(tab, "Ana", "Number 1") == "sings on mic 2, pinned to mic 2, leaves stage right"
  expect doing(tab, "Quinn", "Number 1") == "off"
}

test "removing an understudy puts the sick performer back on, with the plot from before" {
  set_time_limit(120s)
  tab = open_tab("/")
  lists = on_paper(tab, ".cue-sheet")
  call_in_sick(tab, "Amara")
  tab.click(candidate("Kiki"))
  click_in_set_up(tab, "Remove Kiki")
  expect doing(tab, "Amara", "All Aboard!") == "sings on mic 1, pinned to mic 1, leaves stage left"
  expect tab.count(css(".absence")) == 0 and on_paper(tab, ".cue-sheet") == lists
}

test "removing the sick performer leaves the understudy with just her own parts" {
  set_time_limit(120s)
  tab = open_tab("/")
  call_in_sick(tab, "Amara")
  tab.click(candidate("Kiki"))
  click_in_set_up(tab, "Remove Amara")
  expect tab.count(css(".absence, .is-out")) == 0
  kikis = `td[aria-label^="Kiki in"]`
  expect tab.count(css("{kikis} .pill")) == 6 and tab.count(css("{kikis} .role-dances")) == 6
  expect summary(tab)[..2] == ["Every voice has a mic", "7 handovers"]
}

test "each candidate's outlook is shown, and comes true" {
  // Bo is in Ana's number, Cy dances through the only time for a handover, and Di has the mic.
  tab = open_show(quartet(1, [(100, 0, "- - - S<"), (60, 0, "- - D< -"), (100, 0, "S< D< - -")]))
  call_in_sick(tab, "Ana")
  expect tab.texts(css(".candidates button")) == [
    "Bo All covered, 1 handover, cuts 1 dance",
    "Cy 1 sung part uncovered, 0 handovers",
    "Di All covered, 0 handovers Best fit",
  ]
  tab.click(css(".candidates button:nth-of-type(2)"))
  expect summary(tab)[..2] == ["1 sung part uncovered", "0 handovers"]
  tab.click("Undo")
  expect summary(tab)[..2] == ["Every voice has a mic", "1 handover"]
}

test "a clash of parts or of pins is spelled out" {
  tab = open_show(quartet(2, [(100, 0, "S<1 T<2"), (100, 0, "S< -")]))
  call_in_sick(tab, "Ana")
  expect tab.texts(css(".candidates button"))[0]
    == "Bo 1 spoken part cut, 0 handovers, sets aside 1 pin"
  tab.click(css(".candidates button:nth-of-type(1)"))
  expect doing(tab, "Bo", "Number 1") == "sings on mic 2, pinned to mic 2, leaves stage left"
  expect tab.texts(css(".absence p")) == [
    "Bo is on for Ana.",
    "Bo can play only one part in Number 1.",
    "Set aside: Ana's pin on mic 1 in Number 1. Bo is pinned to mic 2.",
  ]
}

test "an understudy needs a name of their own, and canceling changes nothing" {
  tab = open_show(quartet(1, [(100, 0, "S<")]))
  call_in_sick(tab, "Ana")
  tab.click("Send on")
  expect tab.is_visible("Type the understudy's name.")
  enter(tab, "Understudy's name", "ana")
  expect tab.has_text(css("dialog"), "ana is in the cast already.")
  tab.click("Cancel")
  expect tab.is_disabled("Undo")
}

test "the best fit loses speeches sooner than a song" {
  tab = open_tab("/")
  tab.click("Set-up")
  tab.click("Remove Pip")
  call_in_sick(tab, "Celeste")
  expect best_fits(tab) == ["Kiki"]
  expect forecast(tab, "Kiki").starts_with("2 spoken parts uncovered, ")
  expect forecast(tab, "Noor").starts_with("3 spoken parts cut, ")
  for name in "Amara Beto Dmitri Esme Finn Gia Hugo Imani Jonas Luca Mei".words() {
    expect forecast(tab, name).cut_text(" cut").0.contains("sung part")
  }
}

test "a dancer's unmet pin counts as a speech does, and a tie shares the badge" {
  // Ana's pin is on a dead microphone. It passes to Cy or Di, but Bo has one of his own.
  var show = quartet(2, [(100, 0, "D<2 S<1"), (100, 0, "T< T<")])
  show.set_mic_count(3)
  show.set_working(2, false)
  tab = open_show(show)
  call_in_sick(tab, "Ana")
  expect forecast(tab, "Bo") == "1 spoken part cut, 0 handovers, cuts 1 dance, sets aside 1 pin"
  expect forecast(tab, "Cy") == "1 pinned dancer uncovered, 0 handovers Best fit"
  expect best_fits(tab) == ["Cy", "Di"]
}

// What the night would lose, in the README's order, counted part by part from the grid.
fn losses_with(before: Production, sick: Id, understudy: Id) -> (Int, Int, Int, Int) {
  var show = copy before.show, songs = 0, speeches = 0, dances = 0
  show.send_on(sick, understudy)
  plot = before.revised(show).plot()
  for number in show.numbers {
    if number.is_skipped { continue }
    for owner in show.cast {
      part = number.parts.get(owner.id) else continue
      is_cut = not is_played(show, number, owner)
      is_uncovered =
        plot.uncovered().any(it => it.cell.number == number.id and it.cell.performer == owner.id)
      match part.role {
        :sings => songs += Int(is_cut or is_uncovered)
        :speaks => speeches += Int(is_cut or is_uncovered)
        :dances => if is_cut { dances += 1 } else { speeches += Int(is_uncovered) }
      }
    }
  }

  (songs, speeches, dances, plot.handovers.size)
}

test "the badge goes to just those who lose the fewest songs, speeches, dances and handovers" (
  recipe: Recipe,
  sick: Six,
) {
  set_time_limit(120s)
  before = Production.of(recipe.show())
  if not before.show.is_fit(sick) { return }
  candidates = before.show.cast.filter(it => it.id != sick and it.understudy is none)
  losses = candidates.map(it => (it.name, losses_with(before, sick, it.id)))
  least = losses.map(it => it.1).min()

  tab = open_show(before.show)
  call_in_sick(tab, before.show.name_of(sick))
  expect best_fits(tab) == losses.filter(it => it.1 == least).map(it => it.0)
}

test "a song that's cut ties with one that's uncovered" {
  tab = open_show(quartet(1, [(100, 0, "S< S<")]))
  call_in_sick(tab, "Ana")
  expect forecast(tab, "Bo") == "1 sung part cut, 0 handovers Best fit"
  expect forecast(tab, "Cy") == "1 sung part uncovered, 0 handovers Best fit"
}
