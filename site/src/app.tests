import test_tabs { css }
import ./player { open_kitchen }

with test_tabs

test "the help opens and closes, and takes no letters meanwhile" {
  tab = open_kitchen()
  tab.click("How to play")
  expect tab.has_text(css(".help"), "Build opens a copy")
  tab.press("s")
  tab.click("Got it")
  expect not tab.is_visible("Got it") and tab.value("Your word") == ""
}

test "a phone shows the picture, the field and the keys together, even for the longest word" {
  tab = open_kitchen("/?kitchen=3")
  tab.resize(360, 640)
  tab.type("Your word", "strawberries")
  keys = tab.bounding_box(css(".keys"))
  expect not tab.overflows_horizontally(css("html")) and keys.y + keys.height <= 640.0
  expect tab.bounding_box(css("#action")).width == 344.0
}
