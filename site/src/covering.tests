// Voices that can be covered are, even when that takes several changes at once.
import test_tabs { css, open_tab }
import ./driver { cell, count_second_mics, enter_in_set_up, on_paper, summary }

with test_tabs

test "every voice in the sample is covered with a longer crossing or fitting, or one more song" {
  set_time_limit(120s)
  tab = open_tab("/")
  match each(0..3) {
    0 => enter_in_set_up(tab, "Crossing, in seconds", "80")
    1 => enter_in_set_up(tab, "Fitting, in seconds", "100")
    else => {
      tab.click(cell("Luca", "Moon over Martinique"))
      tab.press("s")
    }
  }

  expect summary(tab)[0] == "Every voice has a mic" and count_second_mics(tab) == 0
}

test "with a longer crossing, the sample has these fittings and twelve handovers" {
  set_time_limit(120s)
  tab = open_tab("/")
  enter_in_set_up(tab, "Crossing, in seconds", "80")
  expect on_paper(tab, ".presets li").sorted().join(", ")
    == "Mic 1 Amara, Mic 2 Beto, Mic 3 Celeste, Mic 4 Dmitri, Mic 5 Esme, Mic 6 Finn, Mic 7 Gia, "
      + "Mic 8 Hugo, Mic 9 Noor"
  tab.click("Handovers")
  rows = tab.texts(css("tbody td")).chunks(9)
  expect rows.map(it => "{it[0]} {it[2]} from {it[3]} to {it[4]} by {it[6]}") == [
    "3:30 Mic 3 from Celeste to Mei by Odile",
    "3:30 Mic 6 from Finn to Jonas by Pip",
    "4:30 Mic 5 from Esme to Finn by Odile",
    "5:40 Mic 4 from Dmitri to Celeste by Pip",
    "9:20 Mic 2 from Beto to Esme by Pip",
    "13:00 Mic 5 from Finn to Beto by Pip",
    "14:00 Mic 6 from Jonas to Dmitri by Pip",
    "19:55 Mic 3 from Mei to Imani by Odile",
    "29:25 Mic 3 from Imani to Jonas by Pip",
    "29:25 Mic 8 from Hugo to Mei by Odile",
    "30:25 Mic 7 from Gia to Luca by Odile",
    "31:45 Mic 2 from Esme to Finn by Pip",
  ]
}

test "with two minutes for each, the sample loses one speech and no song" {
  set_time_limit(120s)
  tab = open_tab("/")
  for name in ["Fitting", "Crossing"] { enter_in_set_up(tab, "{name}, in seconds", "120") }
  expect summary(tab)[0] == "1 part uncovered, none sung" and count_second_mics(tab) == 0
}
