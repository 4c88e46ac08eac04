import test_tabs { css, open_tab }
import ../driver { latest_toast, open_show }
import ../rules/helpers { quartet }

with test_tabs

test "a saved file opens in another browser, with the same plot" {
  tab = open_show(quartet(2, [(100, 60, "S<2 S< -"), (100, 0, "S< - T<")]))
  tab.click("More")
  tab.click("Save to a file")
  saved = tab.downloads()[0]
  expect saved.name == "Quartet.json"

  other = open_tab("/", browser: "laptop")
  other.add_file(saved.name, "application/json", saved.body)
  other.type(css("input[type=file]"), saved.name)
  expect other.texts(css("tbody td")) == ["2", "2", "1", "", "", "1", "", ""]
}

test "a file that isn't a show changes nothing" {
  tab = open_show(quartet(1, []))
  tab.add_file("menu.json", "application/json", `{"soup": "leek"}`.bytes)
  tab.type(css("input[type=file]"), "menu.json")
  expect latest_toast(tab).contains("That isn't a show")
  expect tab.texts(css("h1")) == ["Quartet"] and tab.is_disabled("Undo")
}

test "starting another show can be undone" {
  tab = open_show(quartet(1, []))
  (item, title) =
    each(("Start a new show", "Untitled revue"), ("Load the sample revue", "Ports of Call"))
  tab.click("More")
  tab.click(item)
  expect tab.texts(css("h1")) == [title]
  tab.click("Undo")
  expect tab.texts(css("h1")) == ["Quartet"]
}

test "the page says so if what was saved is damaged" {
  tab = open_tab("/")
  expect tab.count(css(".alert")) == 0
  tab.store(:local, "production", `{"show":`)
  tab.reload()
  expect tab.has_text(css(".alert"), "couldn't be read")
}
