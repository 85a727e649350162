// Several tabs at once, which share what's saved.
import test_tabs { role, wait }
import ../building/samples { bare_floor }
import ../player {
  color_at, link_to, open_kitchen, play, played, reload, replace_stored, shows_cracker_at,
  wait_for_scouts, way_home,
}

with test_tabs

test "two tabs play different kitchens at once, and neither loses the other's words" {
  set_time_limit(120s)
  first = open_kitchen()
  second = open_kitchen("/?kitchen=2")
  play(first, ["so"])
  play(second, ["us"])
  play(first, ["toss"])
  expect first.is_visible("The First Crumb")
  first.visit("/?kitchen=2")
  second.visit("/?kitchen=1")
  wait_for_scouts(first)
  wait_for_scouts(second)
  expect played(first) == ["us"] and played(second) == ["so", "toss"]
}

test "a tab that was left open doesn't wipe the words that another has played in its kitchen" {
  set_time_limit(120s)
  left_open = open_kitchen()
  busy = open_kitchen()
  play(busy, ["so", "it", "so", "it", "toss"])
  left_open.click("Hint")
  reload(busy)
  expect played(busy) == ["so", "it", "so", "it", "toss"]
}

test "two tabs in one kitchen take turns at the same game" {
  set_time_limit(120s)
  (first, second) = (open_kitchen(), open_kitchen())
  play(first, way_home[..2])
  expect played(second) == way_home[..2] and shows_cracker_at(second, 380.0, 290.0)
  second.click("Hint")
  wait(1s)
  play(second, ["so"])
  first.click("Undo")
  play(second, way_home[2..])
  expect played(first) == way_home and first.is_visible(role(:img, "1 of 3 stars"))
  first.click("Undo")
  wait(10s)
  expect played(second) == way_home[..4] and second.is_visible("Your word")
}

test "two tabs share a home-made kitchen's game, hints and all" {
  (first, second) = (open_kitchen(link_to(bare_floor())), open_kitchen(link_to(bare_floor())))
  play(first, ["book"])
  second.click("Hint")
  wait(1s)
  play(second, ["look"])
  play(first, ["hook", "zoo"])
  expect played(second) == ["book", "look", "hook", "zoo"]
    and second.is_visible(role(:img, "1 of 3 stars"))
}

test "a tab that slept through another's words shows them, in place of its next move" {
  tab = open_kitchen()
  play(tab, ["so"])
  tab.type("Your word", "it")
  tab.store(:local, "progress", `{"records":[[1,{"words":["toss","us"]}]]}`, is_heard: false)
  tab.click(each("Pull", "Undo", "Hint", "Start over"))
  wait(1s)
  expect played(tab) == ["toss", "us"]
  play(tab, ["so"])
  reload(tab)
  expect played(tab) == ["toss", "us", "so"]
}

test "a tab that slept through another's words in a home-made kitchen shows them" {
  tab = open_kitchen(link_to(bare_floor()))
  play(tab, ["book"])
  replace_stored(tab, "home_made", "book", "zoo", is_heard: false)
  play(tab, ["look"])
  expect played(tab) == ["zoo"]
}

test "letters that were waiting leave no outline when another tab gets home" {
  set_time_limit(120s)
  (idle, busy) = (open_kitchen(), open_kitchen())
  idle.type("Your word", "cc")
  play(busy, way_home)
  expect idle.is_visible("Next kitchen") and color_at(idle, "#action", 770.0, 435.0).a == 0
}
