import json
import test_tabs { BrowserTab, css, open_tab }
import unicode
import ../driver { doing, enter, latest_toast, open_show, summary }
import ../rules/helpers { quartet }
import ../rules/production { Production }

with test_tabs

fn is_covered(tab: BrowserTab) -> Bool { summary(tab)[0] == "Every voice has a mic" }

test "a dead microphone isn't used, and its pin waits for it" {
  tab = open_show(quartet(3, [(100, 0, "S<1 S<")]))
  tab.click("Set-up")
  tab.click("Mic 1 is working")
  tab.click("Mic 2 is working")
  tab.click("Plot")
  expect doing(tab, "Ana", "Number 1") == "sings uncovered, pinned to mic 1, leaves stage left"
  expect doing(tab, "Bo", "Number 1") == "sings on mic 3, leaves stage left"
  tab.click("Set-up")
  tab.click("Mic 1 is working")
  expect is_covered(tab) and summary(tab)[3] == "2 working mics"
}

test "the rack grows and shrinks" {
  tab = open_show(quartet(1, [(100, 0, "S< S<")]))
  tab.click("Set-up")
  expect tab.is_disabled("Remove mic 1") and not is_covered(tab)
  tab.click("Add a mic")
  expect is_covered(tab)
  tab.click("Mic 2 is working")
  tab.click("Remove mic 2")
  tab.click("Add a mic")
  expect is_covered(tab)
}

test "a handover is checked against the fitting and crossing times" {
  tab = open_show(quartet(1, [(100, 90, "S< -"), (100, 0, "- S>")]))
  tab.click("Set-up")
  expect is_covered(tab)
  enter(tab, "Crossing, in seconds", "31")
  expect not is_covered(tab)
  enter(tab, "Fitting, in seconds", "59")
  expect is_covered(tab)
}

test "a fitting time that's out of range isn't taken" {
  tab = open_show(quartet(1, []))
  tab.click("Set-up")
  enter(tab, "Fitting, in seconds", each("", "0", "901", "quick"))
  tab.focus("Title of the show")
  expect tab.is_disabled("Undo") and tab.value("Fitting, in seconds") == "60"
}

test "handovers in both wings at once need a dresser in each" {
  tab = open_show(quartet(2, [(100, 60, "S< S> - -"), (100, 0, "- - S< S>")]))
  tab.click("Set-up")
  expect summary(tab)[..2] == ["1 sung part uncovered", "1 handover"]
  tab.click("Add a dresser")
  tab.type("Wing of Dresser 2", "Stage right")
  expect summary(tab)[..2] == ["Every voice has a mic", "2 handovers"]
  tab.click("Remove Lou")
  tab.click("Remove Dresser 2")
  expect summary(tab)[..2] == ["2 sung parts uncovered", "0 handovers"]
}

fn name_field_at(row: Int) -> Text { css(".entry:has(select):nth-of-type({row + 1}) input") }

fn dressers(tab: BrowserTab) -> List<Text> {
  List.filled_by(tab.count(css(".entry select")), row => tab.value(name_field_at(row)))
}

test "a dresser can't take another's name" {
  tab = open_tab("/")
  tab.click("Set-up")
  for name in ["Odile", "odile"] {
    enter(tab, "Name of Pip", name)
    expect latest_toast(tab).contains("{name} is a dresser already.")
    expect dressers(tab) == ["Odile", "Pip"] and tab.is_disabled("Undo")
  }

  enter(tab, "Name of Odile", "ODILE")
  expect dressers(tab) == ["ODILE", "Pip"]
}

test "a new dresser isn't given a name that another has in lower case" {
  tab = open_show(quartet(1, []))
  tab.click("Set-up")
  enter(tab, "Name of Lou", "dresser 2")
  tab.click("Add a dresser")
  expect dressers(tab) == ["dresser 2", "Dresser 3"]
}

test "a dresser can't take a name that another tab has just given out" {
  var show = quartet(1, [])
  tab = open_show(show)
  tab.click("Set-up")
  show.add_dresser("Rae", :right)
  tab.store(:local, "production", json.encode(Production.of(show)), is_heard: false)
  enter(tab, "Name of Lou", "Rae")
  expect dressers(tab) == ["Lou", "Rae"]
}

test "a file whose dressers share a name opens with its plot, and can be edited" {
  var show = quartet(2, [(100, 60, "S< S> - -"), (100, 0, "- - S< S>")])
  show.dressers[0].name = "Odile"
  show.add_dresser("Odile", :right)
  tab = open_tab("/")
  tab.add_file("old.json", "application/json", json.encode(Production.of(show)).bytes)
  tab.type(css("input[type=file]"), "old.json")
  expect summary(tab)[..2] == ["Every voice has a mic", "2 handovers"]
  tab.click("Set-up")
  tab.click("Add a mic")
  tab.reload()
  tab.click("Set-up")
  expect summary(tab)[3] == "3 working mics" and dressers(tab) == ["Odile", "Odile"]
  enter(tab, name_field_at(1), "Pip")
  expect dressers(tab) == ["Odile", "Pip"]
}

type Name = Int where 0 <= it <= 5
type CrewEdit = hire | rename(row: u8, name: Name)

test "no run of edits gives two dressers one name, and any free name is taken" (
  edits: [CrewEdit; 4],
) {
  set_time_limit(120s)
  names = ["Lou", "LOU", "dresser 2", "DRESSER 3", "Zo\u{e9}", "zoe\u{301}"]
  tab = open_show(quartet(1, []))
  tab.click("Set-up")
  for change in edits {
    var crew = dressers(tab)
    match change {
      :hire => tab.click("Add a dresser")
      :rename(row, name) => {
        at = row % crew.size
        enter(tab, name_field_at(at), names[name])
        crew[at] = names[name]
        if are_distinct(crew) { expect dressers(tab) == crew }
      }
    }

    expect are_distinct(dressers(tab))
  }
}

fn are_distinct(names: [Text]) -> Bool {
  Set.of(names.map(it => unicode.name_key(it))).size == names.size
}
