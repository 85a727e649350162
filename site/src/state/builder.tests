import test_tabs { css }
import ../maker { center, close_builder, is_offered, open_builder, scout_and_play, send_scouts }
import ../player { open_kitchen, play, played, replace_stored }

with test_tabs

test "a reload keeps the builder and its draft, and Undo takes back a whole go at a field" {
  tab = open_builder()
  expect tab.is_disabled("Undo")
  tab.type("Name", "Mine")
  tab.press("tab")
  tab.type("Name", "All mine")
  tab.click("Undo")
  expect tab.value("Name") == "Mine"
  tab.reload()
  expect tab.value("Name") == "Mine" and tab.is_disabled("Undo")
  close_builder(tab)
  expect tab.address() == "/?kitchen=1"
}

test "two tabs share the draft, and neither can undo the other's edits" {
  (first, second) = (open_builder(), open_builder())
  first.type("Name", "Mine")
  _ = send_scouts(first)
  expect second.value("Name") == "Mine"
  second.type("Name", "Ours")
  expect first.value("Name") == "Ours" and first.is_disabled("Undo") and not is_offered(first)

  // A tab that slept through an edit shows it, in place of its own.
  replace_stored(second, "draft", "Ours", "Theirs", is_heard: false)
  second.click("Undo")
  expect second.value("Name") == "Theirs"
}

test "a kitchen can be built and played though the browser's storage is full" {
  tab = open_kitchen()
  tab.set_storage_full(true)
  tab.click("Build")
  tab.press("right")
  tab.type("Name", "Unsaved")
  expect center(tab) == "141 250"
    and tab.is_visible("Your changes couldn't be saved on this device.")
  scout_and_play(tab)
  play(tab, ["so", "toss"])
  expect tab.texts(css("aside h2")) == ["Unsaved"] and played(tab) == ["so", "toss"]
}
