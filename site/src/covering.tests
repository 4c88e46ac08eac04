// Voices that can be covered are, even when that takes several changes at once.
import test_tabs { open_tab }
import ./driver { cell, count_second_mics, enter_in_set_up, open_show, summary }
import ./rules/helpers { big_show }

with test_tabs

test "every voice in the sample is covered with a longer crossing or fitting, or one more song" {
  set_time_limit(120s)
  tab = open_tab("/")
  match each(0..3) {
    0 => enter_in_set_up(tab, "Crossing, in seconds", "80")
    1 => enter_in_set_up(tab, "Fitting, in seconds", "100")
    else => {
      tab.click(cell("Luca", "Moon over Martinique"))
      tab.press("s")
    }
  }

  expect summary(tab)[0] == "Every voice has a mic" and count_second_mics(tab) == 0
}

test "with two minutes for each, the sample loses one speech and no song" {
  set_time_limit(120s)
  tab = open_tab("/")
  for name in ["Fitting", "Crossing"] { enter_in_set_up(tab, "{name}, in seconds", "120") }
  expect summary(tab)[0] == "1 part uncovered, none sung" and count_second_mics(tab) == 0
}

test "a skip in a show of thirty uncovers nobody" {
  set_time_limit(120s)
  tab = open_show(big_show(14, 30, 30, 20, 6, 8))
  if each(false, true) { tab.click("Agree this plot") }
  tab.click("Set-up")
  tab.click("Skip tonight: N26")
  expect summary(tab)[0] == "Every voice has a mic" and summary(tab)[4] == "Runs 104:45"
}
