// Editing and pinning from the grid, which includes the row of someone who's covering a part.
import test_tabs { BrowserTab, css, open_tab }
import ./driver { call_in_sick, candidate, cell, doing, latest_toast, open_show, summary }
import ./rules/helpers { ana, bo, cy, quartet }
import ./rules/production { Production }

with test_tabs

test "parts are typed into the grid, and the plot follows" {
  tab = open_show(quartet(1, [(100, 60, "-"), (100, 0, "-")]))
  tab.click(cell("Ana", "Number 1"))
  for key in ["up", "left", "s", "right", "down", "t", "down", "d", "r"] { tab.press(key) }
  expect doing(tab, "Ana", "Number 1") == "sings on mic 1, leaves stage left"
  expect doing(tab, "Bo", "Number 2") == "speaks on mic 1, leaves stage left"
  expect doing(tab, "Cy", "Number 2") == "dances, leaves stage right"

  // There's time to fit the microphone, but not to carry it across as well.
  for key in ["delete", "up", "r"] { tab.press(key) }
  expect doing(tab, "Cy", "Number 2") == "off"
  expect summary(tab)[..2] == ["1 part uncovered, none sung", "0 handovers"]
}

test "a part is set with the buttons" {
  tab = open_show(quartet(1, [(100, 0, "-")]))
  tab.click(cell("Bo", "Number 1"))
  tab.click("Speaks")
  tab.click("Leaves right")
  expect doing(tab, "Bo", "Number 1") == "speaks on mic 1, leaves stage right"
  expect tab.texts(css(".inspector [aria-pressed=true]")) == ["Speaks", "Leaves right"]
  tab.click("Off")
  expect doing(tab, "Bo", "Number 1") == "off"
}

test "a pin moves others out of its way, and one that clashes with it is refused" {
  tab = open_show(quartet(2, [(100, 0, "S< S<")]))
  tab.click(cell("Bo", "Number 1"))
  tab.type("Microphone", "Pinned to mic 1")
  expect doing(tab, "Ana", "Number 1") == "sings on mic 2, leaves stage left"

  tab.click(cell("Ana", "Number 1"))
  tab.type("Microphone", "Pinned to mic 1")
  expect tab.has_text(css(".toast"), "Mic 1 wasn't pinned.")
  expect tab.value("Microphone") == ""
  expect doing(tab, "Bo", "Number 1") == "sings on mic 1, pinned to mic 1, leaves stage left"

  tab.click(cell("Bo", "Number 1"))
  tab.type("Microphone", "Planner's choice")
  expect doing(tab, "Bo", "Number 1") == "sings on mic 1, leaves stage left"
}

test "P pins the microphone that's there, and it can then be pinned all night" {
  tab = open_show(quartet(2, [(100, 0, "S< S<"), (100, 0, "- D<"), (100, 0, "- T<")]))
  tab.click(cell("Bo", "Number 1"))
  tab.press("p")
  expect tab.count(css("td .pin")) == 1
  tab.click("Pin it all night")
  expect doing(tab, "Bo", "Number 2") == "dances, leaves stage left"
  expect doing(tab, "Bo", "Number 3") == "speaks on mic 2, pinned to mic 2, leaves stage left"
  tab.click("Unpin")
  expect doing(tab, "Bo", "Number 1") == "sings on mic 2, leaves stage left"
}

fn on_for_amara(understudy: Str) -> BrowserTab {
  tab = open_tab("/")
  call_in_sick(tab, "Amara")
  tab.click(candidate(understudy))
  tab
}

const refusal = "That's Amara's part. Change it in Amara's row."

test "a covered part can't be changed or removed in the understudy's row, by key or by button" {
  set_time_limit(120s)
  tab = on_for_amara("Kiki")
  saved = tab.stored(:local, "production")
  tab.click(cell("Kiki", "All Aboard!"))
  expect tab.is_visible("All Aboard!, in Amara's part")
  for key in ["delete", "s", "t", "d", "r"] {
    tab.press(key)
    expect tab.stored(:local, "production") == saved and latest_toast(tab).contains(refusal)
  }

  for button in ["Off", "Sings", "Speaks", "Dances", "Leaves right"] {
    tab.click(button)
    expect tab.stored(:local, "production") == saved
  }

  expect tab.has_text(css(".inspector"), "To change its role or exit, use Amara's row.")
  tab.click("Amara is back")
  expect doing(tab, "Amara", "All Aboard!") == "sings on mic 1, pinned to mic 1, leaves stage left"
  expect doing(tab, "Kiki", "All Aboard!") == "dances, leaves stage left"
}

test "nor can it if the understudy's own part there is as big" {
  tab = on_for_amara("Celeste")
  saved = tab.stored(:local, "production")
  tab.click(cell("Celeste", "All Aboard!"))
  tab.press("d")
  expect tab.stored(:local, "production") == saved and latest_toast(tab).contains(refusal)
}

test "each part is changed in its owner's row, and pinned in its player's" {
  tab = on_for_amara("Kiki")
  tab.click(cell("Kiki", "Sirens"))
  tab.press("t")
  expect doing(tab, "Kiki", "Sirens").starts_with("speaks")
  expect not tab.has_text(css(".inspector"), "Amara's row")
  tab.click(cell("Amara", "Lighthouse"))
  tab.press("t")
  expect doing(tab, "Amara", "Lighthouse") == "out tonight, usually speaks"
  expect doing(tab, "Kiki", "Lighthouse") == "speaks on mic 1, pinned to mic 1, leaves stage left"
  tab.click(cell("Kiki", "Lighthouse"))
  tab.press("p")
  expect doing(tab, "Kiki", "Lighthouse") == "speaks on mic 1, leaves stage left"
}

// The role and exit of each saved part that isn't this performer's.
fn others_parts(tab: BrowserTab, performer: Id) -> List<(Id, Role, Wing)> {
  saved = Production.read(tab.stored(:local, "production") else "") else panic("it was saved")
  parts = saved.show.numbers[0].parts
  parts.keys().filter(id => id != performer).map(id => (id, parts[id].role, parts[id].exit))
}

test "no key in any row removes another's part, or changes its role or exit" {
  set_time_limit(120s)
  var show = quartet(3, [(100, 0, "{each("S<1", "D<")} {each("S<", "T<2", "-")} T<")])
  show.send_on(ana, bo)
  show.send_on(cy, bo)
  tab = open_show(show)
  for performer in show.cast {
    before = others_parts(tab, performer.id)
    tab.click(cell(performer.name, "Number 1"))
    for key in ["p", "r", "d", "t", "s", "l", "delete", "backspace"] {
      tab.press(key)
      expect others_parts(tab, performer.id) == before
    }

    while not tab.is_disabled("Undo") { tab.click("Undo") }
  }
}
