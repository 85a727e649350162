import test_tabs { css, open_blank_tab, role, wait }
import ../building/design { Design, Spot }
import ../building/samples { bare_floor, bare_floor_named }
import ../kitchens/saving { list_as_played }
import ../kitchens/shelf { Shelf }
import ../lister { home_made, open_rename, remove_at, rename_at }
import ../player { get_home, link_to, open_kitchen, play, played, visit, wait_for_scouts, way_home }

with test_tabs

test "the chooser keeps the best result, though a later one was worse" {
  tab = open_kitchen()
  get_home(tab)
  tab.click("Start over")
  tab.click("Take them back")
  play(tab, ["is", "is"] + way_home)
  tab.click("Kitchens")
  expect tab.texts(css(".chooser small")) == ["5 words"]
  expect tab.count(css(".chooser a:first-child .earned")) == 3
    and tab.count(css(".chooser .earned")) == 3
}

test "choosing a kitchen opens it, and Back returns" {
  tab = open_kitchen()
  tab.click("Kitchens")
  expect tab.is_disabled("Earlier kitchens")
  tab.click("Later kitchens")
  tab.click(css(".chooser strong", text: "12. Breakfast"))
  wait(1s)
  expect tab.count(role(:dialog)) == 0 and tab.texts(css("aside h2")) == ["Breakfast"]
  expect tab.address() == "/?kitchen=12"
  tab.back()
  wait(1s)
  expect tab.texts(css("aside h2")) == ["The First Crumb"]
}

test "the chooser opens at the round being played, and ends at the last kitchen" {
  tab = open_kitchen("/?kitchen=57")
  tab.click("Kitchens")
  expect tab.is_visible("Kitchens 57 to 64") and tab.is_disabled("Later kitchens")
}

test "home-made kitchens are listed newest first, and Remove asks and then forgets just one" {
  set_time_limit(120s)
  moved = Design { ..bare_floor(), nest: Spot { x: 461, y: 300 } }
  tab = open_kitchen(link_to(bare_floor()))
  play(tab, ["book"])
  visit(tab, link_to(moved))
  play(tab, ["book", "look", "hook", "zoo"])
  visit(tab, link_to(bare_floor()))
  tab.click("Kitchens")
  expect home_made(tab) == ["Bare Floor 4 words", "Bare Floor"]
  expect tab.count(css(".home-made li:first-child .earned")) == 3
  tab.click(css(".home-made li:first-child [aria-label^=Remove]"))
  expect tab.is_visible("Remove “Bare Floor”?")
  tab.press("escape")
  expect home_made(tab).size == 2
  remove_at(tab, 1)
  expect home_made(tab) == ["Bare Floor"] and played(tab) == ["book"]
  visit(tab, link_to(moved))
  tab.click("Kitchens")
  expect played(tab) == [] and home_made(tab) == ["Bare Floor", "Bare Floor"]
  tab.click(css(".home-made li:last-child a"))
  wait_for_scouts(tab)
  expect played(tab) == ["book"] and tab.count(role(:dialog)) == 0
}

test "many home-made kitchens are shown eight at a time" {
  var many = Shelf {}
  for i in 1..=9 {
    list_as_played(edit many, Blueprint(bare_floor_named("{i}")))
  }

  tab = open_blank_tab()
  tab.store(:local, "home_made", shelf.to_saved(many))
  tab.visit("/?kitchen=1")
  tab.click("Kitchens")
  expect home_made(tab).join("") == "98765432" and tab.is_disabled("Newer kitchens")
  tab.click("Older kitchens")
  expect home_made(tab) == ["1"] and tab.is_disabled("Older kitchens")
  rename_at(tab, 1, "Oldest")
  expect home_made(tab) == ["Oldest"] and tab.is_focused("Rename Oldest")
  open_rename(tab, 1)
  tab.click("Newer kitchens")
  tab.click("Older kitchens")
  expect not tab.is_visible("New name")
  remove_at(tab, 1)
  expect home_made(tab).join("") == "98765432" and not tab.is_visible("Older kitchens")
}
