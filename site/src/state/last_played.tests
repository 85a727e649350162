// Which kitchen counts as the one last played.
import test_tabs { css }
import ../building/samples { bare_floor }
import ../player { link_to, open_kitchen, play, played, visit, wait_for_scouts }

with test_tabs

// Opens the plain address in a tab of its own, and says where that led.
fn plain_address() -> Text {
  tab = open_kitchen()
  found = tab.address()
  tab.close()
  found
}

test "playing words makes a kitchen the one last played, though another was opened since" {
  set_time_limit(120s)
  tab = open_kitchen("/?kitchen=5")
  open_kitchen(each<Text>("/?kitchen=2", link_to(bare_floor()))).close()
  play(tab, ["soots", "noons", "boons"])
  tab.click("Build")
  expect tab.attribute("Close the builder", "href") == "?kitchen=5"
  tab.click("Close the builder")
  wait_for_scouts(tab)
  expect tab.has_text(css("aside hgroup"), "Kitchen 5.")
  expect played(tab) == ["soots", "noons", "boons"]
  visit(tab, "/")
  expect tab.address() == "/?kitchen=5" and played(tab) == ["soots", "noons", "boons"]
}

test "a refused word doesn't make a kitchen the one last played, but Undo does" {
  set_time_limit(120s)
  tab = open_kitchen("/?kitchen=5")
  play(tab, ["soots"])
  _ = open_kitchen("/?kitchen=2")
  play(tab, ["zzz"])
  expect plain_address() == "/?kitchen=2"
  tab.click("Undo")
  expect plain_address() == "/?kitchen=5"
}
