import test_tabs { BrowserTab, css, role }
import ../building/samples { bare_floor, bare_floor_named }
import ../lister { home_made, is_back_at_rename, open_rename, rename_at, rename_newest }
import ../player { link_to, open_kitchen, play, played, visit }

with test_tabs

test "Rename opens the name, selected, and however the field closes the focus is back on Rename" {
  set_time_limit(120s)
  tab = open_kitchen(link_to(bare_floor()))
  if each(false, true) { visit(tab, "/?kitchen=1") }
  tab.click("Kitchens")
  open_rename(tab, 1)
  expect tab.value("New name") == "Bare Floor" and tab.is_focused("New name")
  tab.press("x")
  expect tab.value("New name") == "x"
  (step, name) = each<(Text, Text)>(
    ("enter", "x"),
    ("Save", "x"),
    ("escape", "Bare Floor"),
    ("Cancel", "Bare Floor"),
  )
  if step is "Save" | "Cancel" { tab.click(step) } else { tab.press(step) }
  expect home_made(tab) == [name] and is_back_at_rename(tab, name)
  tab.press("escape")
  expect tab.count(role(:dialog)) == 0
}

test "a name that breaks the builder's limits is refused, with the builder's reason" {
  set_time_limit(120s)
  tab = open_kitchen(link_to(bare_floor()))
  before = tab.stored(:local, "home_made")
  tab.click("Kitchens")
  (name, reason) = each<(Text, Text)>(
    ("", "The kitchen needs a name."),
    ("   ", "The kitchen needs a name."),
    ("w".repeat(31), "The name can have at most 30 characters."),
  )
  open_rename(tab, 1)
  tab.type("New name", name)
  tab.click("Save")
  expect tab.texts(css(".rename [role=alert]")) == [reason]
  expect tab.value("New name") == name and tab.is_focused("New name")
  tab.press("escape")
  expect home_made(tab) == ["Bare Floor"] and is_back_at_rename(tab, "Bare Floor")
  expect tab.stored(:local, "home_made") == before
  for longest in ["w".repeat(30), "🐜".repeat(30)] {
    rename_at(tab, 1, longest)
    expect home_made(tab) == [longest]
  }
}

test "saving the present name changes nothing" {
  tab = open_kitchen(link_to(bare_floor()))
  play(tab, ["book"])
  before = tab.stored(:local, "home_made")
  tab.click("Kitchens")
  open_rename(tab, 1)
  tab.press("enter")
  expect is_back_at_rename(tab, "Bare Floor") and played(tab) == ["book"]
  expect tab.stored(:local, "home_made") == before and tab.address() == link_to(bare_floor())
}

test "a name that would make a kitchen the same as another is refused, and both keep their games" {
  tab = open_kitchen(link_to(bare_floor()))
  play(tab, ["book", "look", "hook", "zoo"])
  visit(tab, link_to(bare_floor_named("Twin")))
  play(tab, ["zoo"])
  before = tab.stored(:local, "home_made")
  rename_newest(tab, "Bare Floor")
  expect tab.texts(css(".rename [role=alert]")) == [taken] and tab.is_focused("New name")
  expect home_made(tab) == ["Twin", "Bare Floor 4 words"] and played(tab) == ["zoo"]
  expect tab.stored(:local, "home_made") == before and tab.texts(css("aside h2")) == ["Twin"]
  tab.type("New name", "Bare Floor 2")
  expect not tab.is_visible(taken)
}

test "one field is open at a time, and Escape closes it wherever the focus is" {
  tab = open_kitchen(link_to(bare_floor()))
  visit(tab, link_to(bare_floor_named("Twin")))
  tab.click("Kitchens")
  open_rename(tab, 1)
  tab.type("New name", "Dropped")
  open_rename(tab, 2)
  expect tab.value("New name") == "Bare Floor" and tab.is_focused("New name")
  tab.press_in("Close", "escape")
  expect home_made(tab) == ["Twin", "Bare Floor"] and is_back_at_rename(tab, "Bare Floor")
}

test "Rename is beside Remove, and its field, reason and buttons are in view, even on a phone" {
  set_time_limit(120s)
  tab = open_kitchen(link_to(bare_floor()))
  visit(tab, link_to(bare_floor_named("W".repeat(30))))
  (width, height) = each((320, 568), (1280, 800))
  tab.resize(width, height)
  tab.click("Kitchens")
  expect tab.bounding_box("Rename Bare Floor").y == tab.bounding_box("Remove Bare Floor").y
  open_rename(tab, 2)
  expect is_in_view(tab, "New name") and is_in_view(tab, "Cancel")
  tab.type("New name", "W".repeat(30))
  tab.press("enter")
  expect is_in_view(tab, "New name")
    and is_in_view(tab, css("#name-refusal"))
    and is_in_view(tab, "Cancel")
  expect not tab.overflows_horizontally(css(".chooser, .home-made li, .rename"))
}

fn is_in_view(tab: BrowserTab, target: Str) -> Bool {
  (box, dialog) = (tab.bounding_box(target), tab.bounding_box(css(".chooser")))
  dialog.y <= box.y and box.y + box.height <= dialog.y + dialog.height
}

test "Escape answers Remove's question, though another kitchen's field was open" {
  tab = open_kitchen(link_to(bare_floor()))
  visit(tab, link_to(bare_floor_named("Twin")))
  tab.click("Kitchens")
  open_rename(tab, 1)
  tab.click("Remove Bare Floor")
  expect tab.is_visible("Remove it")
  tab.press("escape")
  expect not tab.is_visible("Remove it") and home_made(tab) == ["Twin", "Bare Floor"]
}
