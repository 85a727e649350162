// Rename's field and Remove's question are tested with their views.
import test_tabs { BrowserTab, css, role, wait }
import ../building/link
import ../building/samples { bare_floor, bare_floor_named }
import ../lister { home_made, is_back_at_rename, open_rename, remove_at, rename_at, rename_newest }
import ../maker { close_builder, put, scout_and_play }
import ../player {
  copied_address, is_in_kitchen, link_to, open_kitchen, play, played, reload, replace_stored,
  shows_cracker_at, take_hint, visit, wait_for_scouts,
}

with test_tabs

// The page shows Bare Floor under this name, with these words played, and its address names it.
fn is_in(tab: BrowserTab, name: Str, words: [Text]) -> Bool {
  tab.texts(css("aside h2")) == [name]
    and tab.address() == link_to(bare_floor_named(name))
    and played(tab) == words
}

test "the kitchen that's shown takes its new name at once, and keeps its words and its stars" {
  set_time_limit(120s)
  name = "Zoë & Al's #1 <b>"
  tab = open_kitchen(link_to(bare_floor()))
  play(tab, ["book", "look", "hook", "zoo"])
  tab.click("Start over")
  tab.click("Take them back")
  play(tab, ["book"])
  wait(1s)
  rename_newest(tab, name)
  for way_in in ["stay", "reload", "plain address"] {
    if way_in != "stay" {
      if way_in == "reload" { tab.reload() } else { tab.visit("/") }
      wait_for_scouts(tab)
      tab.click("Kitchens")
    }

    expect home_made(tab) == ["{name} 4 words"] and tab.count(css(".home-made .earned")) == 3
    expect tab.attribute(css(".home-made a"), "aria-current") == "true"
    tab.click("Close")
    expect is_in(tab, name, ["book"]) and shows_cracker_at(tab, 220.0, 300.0)
  }
}

test "a rename doesn't forgive a hint, and Copy link gives the new name" {
  set_time_limit(120s)
  tab = open_kitchen(link_to(bare_floor()))
  play(tab, ["book"])
  take_hint(tab)
  hint = tab.value("Your word")
  rename_newest(tab, "Runway")
  tab.click("Close")
  expect tab.value("Your word") == hint
  tab.type("Your word", "")
  play(tab, ["look", "hook", "zoo"])
  wait(3s)
  expect tab.is_visible("Home in 4 words!") and tab.is_visible(role(:img, "1 of 3 stars"))
  tab.click("Copy link")
  friend = open_kitchen(copied_address(tab), browser: "friend")
  expect is_in(friend, "Runway", [])
  expect friend.is_visible("Home-made. The scouts got home in 4 words.")
}

test "a rename adds no step for Back, and the old link then starts afresh" {
  set_time_limit(120s)
  tab = open_kitchen("/?kitchen=1")
  visit(tab, link_to(bare_floor()))
  play(tab, ["book"])
  rename_newest(tab, "Runway")
  tab.back()
  expect is_in_kitchen(tab, 1)
  tab.forward()
  wait_for_scouts(tab)
  expect is_in(tab, "Runway", ["book"])
  visit(tab, link_to(bare_floor()))
  expect is_in(tab, "Bare Floor", [])
  tab.click("Kitchens")
  expect home_made(tab) == ["Bare Floor", "Runway"]
  tab.click(css(".home-made strong", text: "Runway"))
  wait_for_scouts(tab)
  expect is_in(tab, "Runway", ["book"])
}

test "a rename leaves the zoom and the replay where they were, and offers no old link" {
  set_time_limit(120s)
  tab = open_kitchen(link_to(bare_floor()))
  play(tab, ["book", "look", "hook", "zoo"])
  tab.double_click(css("#action"))
  wait(3s)
  tab.click("The scouts'")
  tab.type("Replay position", "50")
  tab.click("Copy link")
  zoomed = tab.bounding_box(css("#action"))
  expect tab.is_visible("Link copied. Send it to a friend!")
  rename_newest(tab, "Runway")
  expect tab.is_focused("Rename Runway")
  tab.click("Close")
  expect tab.value("Replay position") == "50" and tab.is_visible("The scouts' 4 words")
  expect tab.bounding_box(css("#action")) == zoomed
  expect not tab.is_visible("Link copied. Send it to a friend!")
  tab.click("Copy link")
  expect copied_address(tab) == link_to(bare_floor_named("Runway"))
}

test "another tab that shows the old name starts afresh, and has the game if the name comes back" {
  set_time_limit(120s)
  (tab, other) = (open_kitchen(link_to(bare_floor())), open_kitchen(link_to(bare_floor())))
  play(tab, ["book"])
  rename_newest(tab, "Runway")
  expect is_in(tab, "Runway", ["book"]) and is_in(other, "Bare Floor", [])
  rename_newest(other, "Bare Floor")
  expect is_in(tab, "Runway", []) and is_in(other, "Bare Floor", ["book"])
  tab.click("Close")
  play(tab, ["zoo"])
  expect home_made(other) == ["Runway", "Bare Floor"] and played(other) == ["book"]
}

test "words that another tab plays while the field is open go to the new name" {
  set_time_limit(120s)
  tab = open_kitchen(link_to(bare_floor()))
  play(tab, ["book"])
  tab.click("Kitchens")
  open_rename(tab, 1)
  tab.type("New name", "Runway")
  replace_stored(tab, "home_made", "book", "zoo", is_heard: each(true, false))
  tab.click("Save")
  expect is_in(tab, "Runway", ["zoo"]) and home_made(tab) == ["Runway"]
}

test "a kitchen that another tab has renamed meanwhile isn't brought back" {
  set_time_limit(120s)
  tab = open_kitchen(link_to(bare_floor()))
  play(tab, ["book"])
  tab.click("Kitchens")
  open_rename(tab, 1)
  tab.type("New name", "Mine")
  (from, to) = (link.code_of(bare_floor()), link.code_of(bare_floor_named("Theirs")))
  elsewhere = tab.stored(:local, "home_made").map(it => it.replace(from, to))
  is_heard = each(true, false)
  tab.store(:local, "home_made", elsewhere, is_heard: is_heard)
  if not is_heard { tab.click("Save") }
  expect home_made(tab) == ["Theirs"] and not tab.is_visible("New name")
  expect is_in(tab, "Bare Floor", []) and tab.stored(:local, "home_made") == elsewhere
}

test "a rename leaves the builder open, and its draft as it was" {
  tab = open_kitchen(link_to(bare_floor()))
  tab.click("Build")
  tab.press("right")
  before = tab.stored(:local, "draft")
  rename_newest(tab, "Runway")
  tab.click("Close")
  expect tab.value("Name") == "Bare Floor" and tab.stored(:local, "draft") == before
  close_builder(tab)
  expect is_in(tab, "Runway", [])
}

test "a rename that can't be saved says so, and costs no words" {
  tab = open_kitchen(link_to(bare_floor()))
  play(tab, ["book"])
  tab.set_storage_full(true)
  rename_newest(tab, "Runway")
  expect is_in(tab, "Runway", ["book"])
  expect tab.is_visible("Your changes couldn't be saved on this device.")
  visit(tab, link_to(bare_floor()))
  expect is_in(tab, "Bare Floor", ["book"])
}

test "a kitchen that's renamed while the scouts are out is listed once" {
  tab = open_kitchen(link_to(bare_floor()))
  play(tab, ["book"])
  tab.reload()
  tab.click("Kitchens")
  open_rename(tab, 1)
  tab.type("New name", "Runway")
  expect tab.count(css("#action")) == 0
  tab.press("enter")
  wait_for_scouts(tab)
  expect is_in(tab, "Runway", ["book"]) and home_made(tab) == ["Runway"]
}

test "renaming a kitchen that isn't shown keeps its place and its words, and doesn't open it" {
  set_time_limit(120s)
  tab = open_kitchen(link_to(bare_floor()))
  play(tab, ["book"])
  tab.click("Build")
  put(tab, "Nest", 461, 300)
  scout_and_play(tab)
  play(tab, ["look"])
  visit(tab, "/?kitchen=1")
  play(tab, ["chess"])
  tab.click("Kitchens")
  rename_at(tab, 2, "First try")
  expect home_made(tab) == ["Bare Floor", "First try"] and is_back_at_rename(tab, "First try")
  expect tab.texts(css("aside h2")) == ["The First Crumb"] and tab.address() == "/?kitchen=1"
  visit(tab, "/")
  expect tab.address() == "/?kitchen=1" and played(tab) == ["chess"]
  tab.click("Kitchens")
  rename_at(tab, 2, "Bare Floor")
  expect home_made(tab) == ["Bare Floor", "Bare Floor"]
  expect tab.is_focused(css(".home-made li:last-child [aria-label^=Rename]"))
  tab.click(css(".home-made li:last-child a"))
  wait_for_scouts(tab)
  expect played(tab) == ["book"] and tab.address() == link_to(bare_floor())
}

test "a kitchen that's removed while it's shown gives way, and no tab brings its words back" {
  set_time_limit(120s)
  tab = open_kitchen("/?kitchen=2")
  visit(tab, link_to(bare_floor()))
  play(tab, ["book"])
  other = open_kitchen(link_to(bare_floor()))
  tab.click("Kitchens")
  remove_at(tab, 1)
  reload(tab)
  tab.click("Kitchens")
  expect tab.address() == "/?kitchen=2" and home_made(tab) == []
  expect played(other) == []
  play(other, ["zoo"])
  expect played(other) == ["zoo"] and home_made(tab) == ["Bare Floor"]
}
