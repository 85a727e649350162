import test_tabs { css, role, wait }
import ../building/samples { bare_floor, bare_floor_named }
import ../player {
  link_to, open_kitchen, play, played, reload, replace_stored, shows_cracker_at, visit,
}

with test_tabs

test "a link opens its kitchen, which then plays as any other" {
  set_time_limit(120s)
  tab = open_kitchen(link_to(bare_floor()))
  expect tab.texts(css("aside h2")) == ["Bare Floor"] and played(tab) == []
  play(tab, ["yes"])
  expect tab.is_visible("No ant wears any of those letters.") and played(tab) == []
  play(tab, ["book", "look", "hook"])
  wait(3s)
  expect shows_cracker_at(tab, 380.0, 300.0)
  reload(tab)
  play(tab, ["zoo"])
  wait(1s)
  expect shows_cracker_at(tab, 460.0, 300.0) and tab.is_visible(role(:img, "3 of 3 stars"))
  visit(tab, "/")
  expect tab.is_visible("Home in 4 words!") and tab.address() == link_to(bare_floor())
}

test "the kitchen last played can be of either kind, and each keeps its own game" {
  renamed = bare_floor_named("Bare floor")
  tab = open_kitchen(link_to(bare_floor()))
  play(tab, ["book"])
  for (address, word) in [(link_to(renamed), "zoo"), ("/?kitchen=2", "us")] {
    visit(tab, address)
    play(tab, [word])
    visit(tab, "/?kitchen=65")
    expect tab.address() == address and played(tab) == [word]
  }

  visit(tab, link_to(bare_floor()))
  expect played(tab) == ["book"]
}

test "two tabs share a home-made kitchen's game, hints and all" {
  (first, second) = (open_kitchen(link_to(bare_floor())), open_kitchen(link_to(bare_floor())))
  play(first, ["book"])
  second.click("Hint")
  wait(1s)
  play(second, ["look"])
  play(first, ["hook", "zoo"])
  expect played(second) == ["book", "look", "hook", "zoo"]
    and second.is_visible(role(:img, "1 of 3 stars"))
}

test "a tab that slept through another's words in a home-made kitchen shows them" {
  tab = open_kitchen(link_to(bare_floor()))
  play(tab, ["book"])
  replace_stored(tab, "home_made", "book", "zoo", is_heard: false)
  play(tab, ["look"])
  expect played(tab) == ["zoo"]
}

test "damage to the home-made kitchens costs the 64 nothing, nor the other way round" {
  tab = open_kitchen()
  play(tab, ["chess"])
  visit(tab, link_to(bare_floor()))
  play(tab, ["book"])
  (key, address, word) = each<(Text, Text, Text)>(
    ("home_made", "/", "chess"),
    ("progress", link_to(bare_floor()), "book"),
  )
  tab.store(:local, key, "\"")
  visit(tab, address)
  expect played(tab) == [word]
}
