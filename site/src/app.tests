import random
import test_tabs { css, open_tab }
import ./driver { cell, doing, open_show, summary }
import ./rules/helpers { quartet }
import ./rules/show { Part, Role, Show, Wing, max_dressers, max_mics, max_numbers, max_performers }
import ./screens { Screen }

with test_tabs

// Everything is at its limit, and there are a few more voices than can be covered.
fn largest_show() -> Show {
  var show = Show { title: "Gala", mic_count: max_mics }, dice = random.new(7)
  for count in 1..=max_performers { show.add_performer("Performer {count}") }
  for count in 0..max_dressers { show.hire_dresser(Wing.all[count % 2]) }
  for place in 0..max_numbers {
    show.add_number("Number {place + 1}", 180, 10)
    for performer in 1..=max_performers {
      role = Role.all.get(dice.below(4)) else continue
      show.numbers[place].parts[performer] = Part { role, exit: Wing.all[dice.below(2)] }
    }
  }

  show
}

test "the largest show can be edited" {
  set_time_limit(120s)
  tab = open_show(largest_show())
  tab.click(cell("Performer 40", "Number 40"))
  for key in ["delete", "d", "r"] { tab.press(key) }
  expect doing(tab, "Performer 40", "Number 40") == "dances, leaves stage right"
}

test "with time for its handovers, the largest show changes few parts for a dead microphone" {
  set_time_limit(120s)
  var show = largest_show()
  for edit number in show.numbers { number.pause = 120 }
  tab = open_show(show)
  tab.click("Agree this plot")
  on_mic_3 = tab.count(css(`td[aria-label*="on mic 3,"]`))
  tab.click("Set-up")
  tab.click("Mic 3 is working")
  expect summary(tab)[0] == "Every voice has a mic"
  tab.click("Plot")
  expect on_mic_3 <= tab.count(css(".changed-parts li")) <= 2 * on_mic_3
}

test "with time for its handovers, the largest show skips a number and moves no other part" {
  set_time_limit(120s)
  var show = largest_show()
  for edit number in show.numbers { number.pause = 120 }
  tab = open_show(show)
  others = css("tbody td:not(:nth-of-type(20))")
  mics = tab.texts(others)
  tab.click("Set-up")
  tab.click("Skip tonight: Number 20")
  tab.click("Plot")
  expect summary(tab)[0] == "Every voice has a mic" and tab.texts(others) == mics
}

test "every screen fits a phone" {
  set_time_limit(120s)
  tab = open_tab("/")
  tab.resize(360, 740)
  for screen in Screen.all {
    tab.click(screen.label)
    expect not tab.overflows_horizontally(css("html"))
  }
}

test "no run of clicks and keys breaks the page" {
  set_time_limit(120s)
  tab = open_show(quartet(2, [(100, 60, "S<1 T> D<"), (100, 0, "- - S> S<"), (90, 0, "S< S>")]))
  tab.click(each("Plot", "Set-up", "Someone's sick"))
  tab.run_random_steps(60)
}
