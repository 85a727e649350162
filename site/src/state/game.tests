import random
import test_tabs { BrowserTab, css, open_tab, role, wait }
import ../building/link
import ../building/samples { bare_floor, bare_floor_named }
import ../lister { home_made, open_rename, rename_newest }
import ../player {
  copied_address, get_home, link_to, open_kitchen, played, replace_stored, shows_cracker_at,
  take_hint, wait_for_scouts,
}

with test_tabs

// The page shows this kitchen, and its address names it.
fn is_in_kitchen(tab: BrowserTab, wanted: Int) -> Bool {
  wait_for_scouts(tab)
  tab.has_text(css("aside hgroup"), "Kitchen {wanted}.") and tab.address() == "/?kitchen={wanted}"
}

test "a reload stays in its kitchen, though another tab has opened a different one" {
  first = open_kitchen()
  expect first.address() == "/?kitchen=1"
  player.play(first, ["chess"])
  _ = open_kitchen("/?kitchen=2")
  first.reload()
  expect is_in_kitchen(first, 1) and played(first) == ["chess"]
}

test "Back and Forward keep their kitchens after a reload, and a wrong number gives the last" {
  set_time_limit(120s)
  tab = open_kitchen()
  get_home(tab)
  tab.click("Next kitchen")
  tab.reload()
  expect is_in_kitchen(tab, 2)
  tab.back()
  expect is_in_kitchen(tab, 1) and tab.is_visible("Home in 5 words!")
  tab.forward()
  expect is_in_kitchen(tab, 2)
  tab.visit("/?kitchen=65")
  expect is_in_kitchen(tab, 2)
}

type Step = open_named | open_unnamed | choose | reload | back | forward | open_in_other_tab

const unnamed: List<Text> = ["/", "/?kitchen=", "/?kitchen=0", "/?kitchen=65", "/?kitchen=pie"]

test "each step of a tab's history keeps its kitchen, whatever another tab does" {
  set_time_limit(180s)
  var rng = random.new(each(1..=4))
  (tab, other) = (open_kitchen(), open_kitchen())
  var history: List<Int> = [1], at = 0, last_played = 1
  var steps = Step.all.flat_map(it => [it, it, it])
  rng.shuffle(edit steps)
  for step in steps {
    // One of the first three kitchens, but not the one that's shown.
    elsewhere = (history[at] + rng.below(2)) % 3 + 1
    match step {
      :open_named => tab.visit("/?kitchen={elsewhere}")
      :open_unnamed => tab.visit(unnamed[rng.below(unnamed.size)])
      :choose => {
        tab.click("Kitchens")
        tab.click(css(".chooser a:nth-child({elsewhere})"))
      }
      :reload => tab.reload()
      :back if at > 0 => {
        tab.back()
        at -= 1
      }
      :forward if at + 1 < history.size => {
        tab.forward()
        at += 1
      }
      :back | :forward => continue
      :open_in_other_tab => { player.visit(other, "/?kitchen={elsewhere}") }
    }

    if step is :open_named | :open_unnamed | :choose {
      at += 1
      history.truncate(at)
      history.push(if step == :open_unnamed { last_played } else { elsewhere })
    }

    last_played = if step == :open_in_other_tab { elsewhere } else { history[at] }
    expect is_in_kitchen(tab, history[at])
  }

  for earlier in reverse history[..at] {
    tab.back()
    expect is_in_kitchen(tab, earlier)
  }

  for later in history[1..] {
    tab.forward()
    expect is_in_kitchen(tab, later)
  }
}

test "the address names its kitchen before the scouts are back, and keeps its other parameters" {
  tab = open_tab("/?from=mail&kitchen=pie")
  expect tab.count(css("canvas")) == 0 and tab.address() == "/?kitchen=1&from=mail"
}

// The page shows Bare Floor under this name, with these words played, and its address names it.
fn is_in(tab: BrowserTab, name: Str, words: [Text]) -> Bool {
  tab.texts(css("aside h2")) == [name]
    and tab.address() == link_to(bare_floor_named(name))
    and played(tab) == words
}

test "the kitchen that's shown takes its new name at once, and keeps its words and its stars" {
  set_time_limit(120s)
  name = "Zoë & Al's #1 <b>"
  tab = open_kitchen(link_to(bare_floor()))
  player.play(tab, ["book", "look", "hook", "zoo"])
  tab.click("Start over")
  tab.click("Take them back")
  player.play(tab, ["book"])
  wait(1s)
  rename_newest(tab, name)
  for way_in in ["stay", "reload", "plain address"] {
    if way_in != "stay" {
      if way_in == "reload" { tab.reload() } else { tab.visit("/") }
      wait_for_scouts(tab)
      tab.click("Kitchens")
    }

    expect home_made(tab) == ["{name} 4 words"] and tab.count(css(".home-made .earned")) == 3
    expect tab.attribute(css(".home-made a"), "aria-current") == "true"
    tab.click("Close")
    expect is_in(tab, name, ["book"]) and shows_cracker_at(tab, 220.0, 300.0)
  }
}

test "a rename doesn't forgive a hint, and Copy link gives the new name" {
  set_time_limit(120s)
  tab = open_kitchen(link_to(bare_floor()))
  player.play(tab, ["book"])
  take_hint(tab)
  hint = tab.value("Your word")
  rename_newest(tab, "Runway")
  tab.click("Close")
  expect tab.value("Your word") == hint
  tab.type("Your word", "")
  player.play(tab, ["look", "hook", "zoo"])
  wait(3s)
  expect tab.is_visible("Home in 4 words!") and tab.is_visible(role(:img, "1 of 3 stars"))
  tab.click("Copy link")
  friend = open_kitchen(copied_address(tab), browser: "friend")
  expect is_in(friend, "Runway", [])
  expect friend.is_visible("Home-made. The scouts got home in 4 words.")
}

test "a rename adds no step for Back, and the old link then starts afresh" {
  set_time_limit(120s)
  tab = open_kitchen("/?kitchen=1")
  player.visit(tab, link_to(bare_floor()))
  player.play(tab, ["book"])
  rename_newest(tab, "Runway")
  tab.back()
  expect is_in_kitchen(tab, 1)
  tab.forward()
  wait_for_scouts(tab)
  expect is_in(tab, "Runway", ["book"])
  player.visit(tab, link_to(bare_floor()))
  expect is_in(tab, "Bare Floor", [])
  tab.click("Kitchens")
  expect home_made(tab) == ["Bare Floor", "Runway"]
  tab.click(css(".home-made strong", text: "Runway"))
  wait_for_scouts(tab)
  expect is_in(tab, "Runway", ["book"])
}

test "a rename leaves the zoom and the replay where they were, and offers no old link" {
  set_time_limit(120s)
  tab = open_kitchen(link_to(bare_floor()))
  player.play(tab, ["book", "look", "hook", "zoo"])
  tab.double_click(css("#action"))
  wait(3s)
  tab.click("The scouts'")
  tab.type("Replay position", "50")
  tab.click("Copy link")
  zoomed = tab.bounding_box(css("#action"))
  expect tab.is_visible("Link copied. Send it to a friend!")
  rename_newest(tab, "Runway")
  expect tab.is_focused("Rename Runway")
  tab.click("Close")
  expect tab.value("Replay position") == "50" and tab.is_visible("The scouts' 4 words")
  expect tab.bounding_box(css("#action")) == zoomed
  expect not tab.is_visible("Link copied. Send it to a friend!")
  tab.click("Copy link")
  expect copied_address(tab) == link_to(bare_floor_named("Runway"))
}

test "another tab that shows the old name starts afresh, and has the game if the name comes back" {
  set_time_limit(120s)
  (tab, other) = (open_kitchen(link_to(bare_floor())), open_kitchen(link_to(bare_floor())))
  player.play(tab, ["book"])
  rename_newest(tab, "Runway")
  expect is_in(tab, "Runway", ["book"]) and is_in(other, "Bare Floor", [])
  rename_newest(other, "Bare Floor")
  expect is_in(tab, "Runway", []) and is_in(other, "Bare Floor", ["book"])
  tab.click("Close")
  player.play(tab, ["zoo"])
  expect home_made(other) == ["Runway", "Bare Floor"] and played(other) == ["book"]
}

test "words that another tab plays while the field is open go to the new name" {
  set_time_limit(120s)
  tab = open_kitchen(link_to(bare_floor()))
  player.play(tab, ["book"])
  tab.click("Kitchens")
  open_rename(tab, 1)
  tab.type("New name", "Runway")
  replace_stored(tab, "home_made", "book", "zoo", is_heard: each(true, false))
  tab.click("Save")
  expect is_in(tab, "Runway", ["zoo"]) and home_made(tab) == ["Runway"]
}

test "a kitchen that another tab has renamed meanwhile isn't brought back" {
  set_time_limit(120s)
  tab = open_kitchen(link_to(bare_floor()))
  player.play(tab, ["book"])
  tab.click("Kitchens")
  open_rename(tab, 1)
  tab.type("New name", "Mine")
  (from, to) = (link.code_of(bare_floor()), link.code_of(bare_floor_named("Theirs")))
  elsewhere = tab.stored(:local, "home_made").map(it => it.replace(from, to))
  is_heard = each(true, false)
  tab.store(:local, "home_made", elsewhere, is_heard: is_heard)
  if not is_heard { tab.click("Save") }
  expect home_made(tab) == ["Theirs"] and not tab.is_visible("New name")
  expect is_in(tab, "Bare Floor", []) and tab.stored(:local, "home_made") == elsewhere
}

test "renaming the kitchen that's shown doesn't make it the one last played" {
  tab = open_kitchen(link_to(bare_floor()))
  _ = open_kitchen("/?kitchen=2")
  rename_newest(tab, "Runway")
  wait(1s)
  tab.visit("/")
  expect is_in_kitchen(tab, 2)
}

test "a rename leaves the builder open, and its draft as it was" {
  tab = open_kitchen(link_to(bare_floor()))
  tab.click("Build")
  tab.press("right")
  before = tab.stored(:local, "draft")
  rename_newest(tab, "Runway")
  tab.click("Close")
  expect tab.value("Name") == "Bare Floor" and tab.stored(:local, "draft") == before
  tab.click("Close the builder")
  wait_for_scouts(tab)
  expect is_in(tab, "Runway", [])
}

test "a rename that can't be saved says so, and costs no words" {
  tab = open_kitchen(link_to(bare_floor()))
  player.play(tab, ["book"])
  tab.set_storage_full(true)
  rename_newest(tab, "Runway")
  expect is_in(tab, "Runway", ["book"])
  expect tab.is_visible("Your changes couldn't be saved on this device.")
  player.visit(tab, link_to(bare_floor()))
  expect is_in(tab, "Bare Floor", ["book"])
}

test "a kitchen that's renamed while the scouts are out is listed once" {
  tab = open_kitchen(link_to(bare_floor()))
  player.play(tab, ["book"])
  tab.reload()
  tab.click("Kitchens")
  open_rename(tab, 1)
  tab.type("New name", "Runway")
  expect tab.count(css("#action")) == 0
  tab.press("enter")
  wait_for_scouts(tab)
  expect is_in(tab, "Runway", ["book"]) and home_made(tab) == ["Runway"]
}
