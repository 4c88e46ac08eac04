// What the page tests share.
import json
import test_tabs { BrowserTab, css, open_blank_tab, open_tab, wait }
import ./rules/production { Production }
import ./rules/show { Show }

with test_tabs

// Opens the page with this show already saved in the browser.
pub fn open_show(show: Show) -> BrowserTab {
  tab = open_blank_tab()
  tab.visit("/")
  tab.store(:local, "production", json.encode(Production.of(show)))
  tab.reload()
  tab
}

// Opens the page on the sample, and agrees its plot.
pub fn open_agreed_sample() -> BrowserTab {
  tab = open_tab("/")
  tab.click("Agree this plot")
  tab
}

pub fn cell(performer: Str, number: Str) -> Text {
  css("td[aria-label^=\"{performer} in {number}:\"]")
}

// What a cell of the grid says about its performer, such as "sings on mic 1, leaves stage left".
pub fn doing(tab: BrowserTab, performer: Str, number: Str) -> Text {
  label = tab.attribute(cell(performer, number), "aria-label") else panic("every cell has a label")
  label.cut_text(": ").1 else panic("every label has a colon")
}

pub fn summary(tab: BrowserTab) -> List<Text> { tab.texts(css(".summary li")) }

// What the summary says of the agreed plot, which is nothing if there's none.
pub fn standing(tab: BrowserTab) -> Text { tab.texts(css(".summary .agreement")).join("; ") }

// Reads from the cue lists, and ends on the Plot screen.
pub fn on_paper(tab: BrowserTab, selector: Str) -> List<Text> {
  tab.click("Cue lists")
  texts = tab.texts(css(selector))
  tab.click("Plot")
  texts
}

pub fn count_second_mics(tab: BrowserTab) -> Int { on_paper(tab, ".also").size }

// Types in a field, and finishes the entry.
pub fn enter(tab: BrowserTab, field: Str, text: Str) {
  tab.type(field, text)
  tab.press("enter")
}

// These two use a control on the Set-up screen, and end on the Plot screen.
pub fn click_in_set_up(tab: BrowserTab, control: Str) {
  tab.click("Set-up")
  tab.click(control)
  tab.click("Plot")
}

pub fn enter_in_set_up(tab: BrowserTab, field: Str, text: Str) {
  tab.click("Set-up")
  enter(tab, field, text)
  tab.click("Plot")
}

pub fn latest_toast(tab: BrowserTab) -> Text { tab.texts(css(".toast")).first() else "" }

// Chooses who's out, and waits for the candidates' forecasts.
pub fn call_in_sick(tab: BrowserTab, name: Str) {
  tab.click("Someone's sick")
  tab.type("Who's out?", name)
  wait(1s)
}

pub fn candidate(name: Str) -> Text { css(".candidates strong", text: name) }

pub fn forecast(tab: BrowserTab, name: Str) -> Text {
  all = tab.texts(css(".candidates button"))
  all.filter_map(it => it.strip_prefix("{name} ").map(rest => Text(rest)))[0]
}

pub fn best_fits(tab: BrowserTab) -> List<Text> {
  badged = tab.texts(css(".candidates button")).filter(it => it.ends_with(" Best fit"))
  names = badged.map(it => Text(it.cut(' ').0))
  expect tab.texts(css(".candidates .is-best strong")) == names
  names
}

// What would help, once the page has had time to try it all.
pub fn remedies(tab: BrowserTab) -> List<Text> {
  wait(2s)
  tab.texts(css(".remedy"))
}
