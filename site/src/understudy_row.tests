// What can and can't be typed in the row of someone who's covering a part.
import test_tabs { BrowserTab, css, open_tab }
import ./driver { call_in_sick, candidate, cell, doing, latest_toast, open_show }
import ./rules/helpers { ana, bo, cy, quartet }
import ./rules/production { Production }
import ./rules/show { Id, Role, Wing }

with test_tabs

fn on_for_amara(understudy: Str) -> BrowserTab {
  tab = open_tab("/")
  call_in_sick(tab, "Amara")
  tab.click(candidate(understudy))
  tab
}

const refusal = "That's Amara's part. Change it in Amara's row."

test "a covered part can't be changed or removed in the understudy's row, by key or by button" {
  set_time_limit(120s)
  tab = on_for_amara("Kiki")
  saved = tab.stored(:local, "production")
  tab.click(cell("Kiki", "All Aboard!"))
  expect tab.is_visible("All Aboard!, in Amara's part")
  for key in ["delete", "s", "t", "d", "r"] {
    tab.press(key)
    expect tab.stored(:local, "production") == saved and latest_toast(tab).contains(refusal)
  }

  for button in ["Off", "Sings", "Speaks", "Dances", "Leaves right"] {
    tab.click(button)
    expect tab.stored(:local, "production") == saved
  }

  expect tab.has_text(css(".inspector"), "To change its role or exit, use Amara's row.")
  tab.click("Amara is back")
  expect doing(tab, "Amara", "All Aboard!") == "sings on mic 1, pinned to mic 1, leaves stage left"
  expect doing(tab, "Kiki", "All Aboard!") == "dances, leaves stage left"
}

test "nor can it if the understudy's own part there is as big" {
  tab = on_for_amara("Celeste")
  saved = tab.stored(:local, "production")
  tab.click(cell("Celeste", "All Aboard!"))
  tab.press("d")
  expect tab.stored(:local, "production") == saved and latest_toast(tab).contains(refusal)
}

test "each part is changed in its owner's row, and pinned in its player's" {
  tab = on_for_amara("Kiki")
  tab.click(cell("Kiki", "Sirens"))
  tab.press("t")
  expect doing(tab, "Kiki", "Sirens").starts_with("speaks")
  expect not tab.has_text(css(".inspector"), "Amara's row")
  tab.click(cell("Amara", "Lighthouse"))
  tab.press("t")
  expect doing(tab, "Amara", "Lighthouse") == "out tonight, usually speaks"
  expect doing(tab, "Kiki", "Lighthouse") == "speaks on mic 1, pinned to mic 1, leaves stage left"
  tab.click(cell("Kiki", "Lighthouse"))
  tab.press("p")
  expect doing(tab, "Kiki", "Lighthouse") == "speaks on mic 1, leaves stage left"
}

// The role and exit of each saved part that isn't this performer's.
fn others_parts(tab: BrowserTab, performer: Id) -> List<(Id, Role, Wing)> {
  saved = Production.read(tab.stored(:local, "production") else "") else panic("it was saved")
  parts = saved.show.numbers[0].parts
  parts.keys().filter(id => id != performer).map(id => (id, parts[id].role, parts[id].exit))
}

test "no key in any row removes another's part, or changes its role or exit" {
  set_time_limit(120s)
  var show = quartet(3, [(100, 0, "{each("S<1", "D<")} {each("S<", "T<2", "-")} T<")])
  show.send_on(ana, bo)
  show.send_on(cy, bo)
  tab = open_show(show)
  for performer in show.cast {
    before = others_parts(tab, performer.id)
    tab.click(cell(performer.name, "Number 1"))
    for key in ["p", "r", "d", "t", "s", "l", "delete", "backspace"] {
      tab.press(key)
      expect others_parts(tab, performer.id) == before
    }

    while not tab.is_disabled("Undo") { tab.click("Undo") }
  }
}
