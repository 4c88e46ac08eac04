import test_tabs { css, open_tab }
import ./driver { cell, doing, open_show, summary }
import ./rules/helpers { big_show, quartet }
import ./rules/show { Show, max_dressers, max_mics, max_numbers, max_performers }
import ./screens { Screen }

with test_tabs

// Everything is at its limit. With short pauses, there are a few more voices than can be covered.
fn largest_show(pause: Int) -> Show {
  big_show(7, max_performers, max_numbers, max_mics, max_dressers, 4, times: (180, pause))
}

test "the largest show can be edited" {
  set_time_limit(120s)
  tab = open_show(largest_show(10))
  tab.click(cell("P40", "N40"))
  for key in ["delete", "d", "r"] { tab.press(key) }
  expect doing(tab, "P40", "N40") == "dances, leaves stage right"
}

test "with time for its handovers, the largest show changes few parts for a dead microphone" {
  set_time_limit(120s)
  tab = open_show(largest_show(120))
  tab.click("Agree this plot")
  on_mic_3 = tab.count(css(`td[aria-label*="on mic 3,"]`))
  tab.click("Set-up")
  tab.click("Mic 3 is working")
  expect summary(tab)[0] == "Every voice has a mic"
  tab.click("Plot")
  expect on_mic_3 <= tab.count(css(".changed-parts li")) <= 2 * on_mic_3
}

test "with time for its handovers, the largest show skips a number and moves no other part" {
  set_time_limit(120s)
  tab = open_show(largest_show(120))
  others = css("tbody td:not(:nth-of-type(20))")
  mics = tab.texts(others)
  tab.click("Set-up")
  tab.click("Skip tonight: N20")
  tab.click("Plot")
  expect summary(tab)[0] == "Every voice has a mic" and tab.texts(others) == mics
}

test "every screen fits a phone" {
  set_time_limit(120s)
  tab = open_tab("/")
  tab.resize(360, 740)
  for screen in Screen.all {
    tab.click(screen.label)
    expect not tab.overflows_horizontally(css("html"))
  }
}

test "no run of clicks and keys breaks the page" {
  set_time_limit(120s)
  tab = open_show(quartet(2, [(100, 60, "S<1 T> D<"), (100, 0, "- - S> S<"), (90, 0, "S< S>")]))
  tab.click(each("Plot", "Set-up", "Someone's sick"))
  tab.run_random_steps(60)
}
