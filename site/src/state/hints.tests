import random
import test_tabs { becomes_true, css, role, wait }
import ../building/samples { bare_floor, bare_floor_named }
import ../kitchens/published { published }
import ../lister { rename_newest }
import ../player {
  get_home, link_to, open_kitchen, play, played, reload, take_hint, visit, way_home,
}
import ../words/words

with test_tabs

test "a hint puts the scouts' word in the field, and leaves the player to play it" {
  tab = open_kitchen()
  take_hint(tab)
  expect tab.value("Your word") == "sass" and played(tab) == []
  tab.press("enter")
  take_hint(tab)
  expect tab.value("Your word") == "sods"
}

test "hints lead home from wherever the player has wandered" {
  set_time_limit(120s)
  tab = open_kitchen()
  play(tab, ["banana", "idiom", "acid"])
  for _ in 0..30 {
    if tab.is_disabled("Hint") { break }
    take_hint(tab)
    tab.press("enter")
  }

  expect becomes_true(40s, () => tab.is_visible("Next kitchen"))
  expect played(tab)[..3] == ["banana", "idiom", "acid"]
}

test "a hint that comes late doesn't replace what the player has done since" {
  tab = open_kitchen()
  play(tab, ["so"])
  tab.click("Hint")
  play(tab, ["cat"])
  wait(1s)
  expect tab.value("Your word") == ""
  tab.click("Hint")
  tab.type("Your word", "mine")
  wait(1s)
  expect tab.value("Your word") == "mine"
}

test "the scouts say so when they can't help, until the player moves" {
  set_time_limit(120s)
  tab = open_kitchen("/?kitchen=7")
  play(tab, ["eggs", "slugs", "sass", "sass", "snaps", "bunch", "aha", "forces", "pizzas"])
  tab.click("Hint")
  apology = "The scouts can't find a way from here. Try undoing a word."
  expect becomes_true(1s, () => tab.is_visible(apology)) and tab.value("Your word") == ""
  tab.click("Undo")
  expect not tab.is_visible(apology)
}

test "Start over forgives a hint, even one that was never played" {
  tab = open_kitchen()
  expect tab.is_disabled("Start over")
  take_hint(tab)
  tab.click("Start over")
  expect tab.is_disabled("Start over") and tab.value("Your word") == ""
}

test "a hint after Start over is the scouts' word, and not the player's own false start" {
  tab = open_kitchen()
  play(tab, ["banana", "idiom", "acid"])
  take_hint(tab)
  tab.click("Start over")
  take_hint(tab)
  expect tab.value("Your word") == "sass"
}

test "a hint is what the scouts would play from here, whatever has been taken back" {
  set_time_limit(300s)
  known = published(1)
  var rng = random.new(each(1..=3))
  tab = open_kitchen()
  var delivery = Delivery(known.kitchen)
  for _ in 0..3 {
    // The player wanders off, asks the way, and then goes back to before asking.
    wandered = 1 + rng.below(3)
    goal = delivery.hauls.size + wandered
    while delivery.hauls.size < goal {
      word = words.all[rng.below(words.all.size)]
      delivery.play(word) catch _ { continue }
      play(tab, [word])
    }

    take_hint(tab)
    tab.press("escape")
    for _ in 0..=rng.below(wandered) {
      tab.click("Undo")
      delivery.undo()
    }

    take_hint(tab)
    count = delivery.hauls.size
    way = if count == 0 { known.way_home } else { search.for_home_made(delivery)?.words() else [] }
    expect tab.value("Your word") == way[count]
  }
}

test "a hint that's asked for in one kitchen costs no stars in its twin" {
  set_time_limit(120s)
  tab = open_kitchen(link_to(bare_floor_named("Twin")))
  play(tab, ["so", "so"])
  visit(tab, link_to(bare_floor()))
  play(tab, ["so", "so"])
  tab.click("Kitchens")
  tab.click(css(".home-made strong", text: "Twin"))
  wait(1s)
  tab.click("Hint")
  tab.back()
  wait(1s)
  play(tab, ["book", "look", "hook"])
  wait(3s)
  expect tab.is_visible("Bare Floor") and tab.is_visible(role(:img, "2 of 3 stars"))
}

test "a hint that's on its way still comes if the kitchen is renamed" {
  tab = open_kitchen(link_to(bare_floor()))
  play(tab, ["so", "so"])
  tab.click("Hint")
  rename_newest(tab, "Runway")
  expect tab.value("Your word") == ""
  expect becomes_true(1s, () => tab.value("Your word") != "") and tab.is_focused("Rename Runway")
}

test "a hint costs two stars, even after a reload, until the player starts over" {
  set_time_limit(120s)
  tab = open_kitchen()
  tab.click("Hint")
  reload(tab)
  play(tab, way_home)
  reload(tab)
  expect tab.is_visible(role(:img, "1 of 3 stars"))
  tab.click("Start over")
  tab.click("Take them back")
  play(tab, ["is", "is"] + way_home)
  reload(tab)
  expect tab.is_visible(role(:img, "2 of 3 stars")) and tab.is_visible("The scouts took 1 fewer.")
}

test "undoing a hinted word doesn't forgive the hint" {
  tab = open_kitchen()
  tab.click("Hint")
  tab.press("enter")
  expect played(tab) == ["sass"]
  tab.click("Undo")
  get_home(tab)
  expect tab.is_visible(role(:img, "1 of 3 stars"))
}
