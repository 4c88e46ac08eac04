import test_tabs { css }
import ../driver { open_show }
import ../rules/helpers { quartet }

with test_tabs

test "each handover is listed with the time that it takes, and can be sorted by what's left" {
  tab = open_show(quartet(1, [(100, 240, "S< - -"), (100, 100, "- S< -"), (100, 0, "- - S>")]))
  tab.click("Handovers")
  expect tab.texts(css("tbody td")).chunks(9).map(cells => cells.join(" | ")) == [
    "1:40 | As Number 1 ends | Mic 1 | Ana | Bo | Stage left | Lou | 1:00 | 3:00",
    "7:20 | As Number 2 ends | Mic 1 | Bo | Cy | Across, left to right | Lou | 1:30 | 0:10 tight",
  ]
  tab.click(css("th button", text: "To spare"))
  expect tab.texts(css(".spare")) == ["0:10 tight", "3:00"]
}

test "a night without handovers says so" {
  tab = open_show(quartet(1, []))
  tab.click("Handovers")
  expect tab.is_visible("Nobody hands over a microphone tonight.")
}
