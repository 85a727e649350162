// What the builder's page tests share.
import test_tabs { BrowserTab, becomes_true, css }
import ./player { open_kitchen, wait_for_scouts }

pub fn open_builder(address: Str = "/") -> BrowserTab {
  tab = open_kitchen(address)
  tab.click("Build")
  tab
}

pub fn close_builder(tab: BrowserTab) {
  tab.click("Close the builder")
  wait_for_scouts(tab)
}

pub fn news(tab: BrowserTab) -> Text { tab.texts(css(".news")).join(" ") }

// Returns what they report.
pub fn send_scouts(tab: BrowserTab) -> Text {
  tab.click("Send the scouts")
  expect becomes_true(5s, () => not news(tab).contains("looking"))
  news(tab)
}

pub fn is_offered(tab: BrowserTab) -> Bool {
  expect tab.is_visible("Play") == tab.is_visible("Copy link")
  tab.is_visible("Play")
}

pub fn scout_and_play(tab: BrowserTab) {
  _ = send_scouts(tab)
  tab.click("Play")
  wait_for_scouts(tab)
}

pub fn choose(tab: BrowserTab, item: Str) { tab.type("Chosen", item) }

pub fn set(tab: BrowserTab, field: Str, pixels: Int) {
  tab.type(field, "{pixels}")
  tab.press("enter")
}

pub fn put(tab: BrowserTab, item: Str, x: Int, y: Int) {
  choose(tab, item)
  set(tab, "Center X", x)
  set(tab, "Center Y", y)
}

pub fn add_block(tab: BrowserTab, kind: Str, left: Int, top: Int, right: Int, bottom: Int) {
  tab.click("Add {kind}")
  for (side, pixels) in [("Left", left), ("Top", top), ("Right", right), ("Bottom", bottom)] {
    set(tab, side, pixels)
  }
}

pub fn center(tab: BrowserTab) -> Text { "{tab.value("Center X")} {tab.value("Center Y")}" }

pub fn sides(tab: BrowserTab) -> Text {
  ["Left", "Top", "Right", "Bottom"].map(it => tab.value(it)).join(" ")
}
