import json
import test_tabs { css, open_blank_tab, role }
import ../building/samples { bare_floor, bare_floor_with, gapped_floor }
import ../kitchens/puzzle { Number }
import ../lister { home_made }
import ../maker { put, scout_and_play }
import ../player {
  get_home, link_to, open_kitchen, open_saved, play, played, reload, shows_cracker_at, visit,
  wait_for_scouts,
}

with test_tabs

test "a reload carries on from the same place" {
  tab = open_kitchen()
  play(tab, ["toss", "so", "so"])
  tab.click("Undo")
  reload(tab)
  expect played(tab) == ["toss", "so"] and shows_cracker_at(tab, 260.0, 250.0)
}

test "a finished kitchen opens at its result" {
  tab = open_kitchen()
  get_home(tab)
  reload(tab)
  expect tab.is_visible("Home in 5 words!") and tab.is_visible(role(:img, "3 of 3 stars"))
}

test "a copy that differs by one pixel has a game of its own" {
  tab = open_kitchen(link_to(bare_floor()))
  play(tab, ["book"])
  tab.click("Build")
  put(tab, "Nest", 461, 300)
  scout_and_play(tab)
  expect played(tab) == []
  visit(tab, link_to(bare_floor()))
  expect played(tab) == ["book"]
}

test "kitchens whose things were added in a different order have separate games" {
  set_time_limit(120s)
  gapped = gapped_floor(262, 338)
  tab = open_kitchen(link_to(gapped))
  play(tab, ["book"])
  expect played(tab) == ["book"]
  visit(tab, link_to(bare_floor_with(gapped.pieces.reversed())))
  tab.click("Kitchens")
  expect played(tab) == [] and home_made(tab) == ["Bare Floor", "Bare Floor"]
}

test "saved words that the rules refuse are dropped" {
  tab = open_saved(`{"last_played":1,"records":[[1,{"words":["so","sssssss","so"]}]]}`)
  expect played(tab) == ["so"]
  play(tab, ["it"])
  expect played(tab) == ["so", "it"]
}

test "when the storage is emptied, a numbered kitchen's game goes on, and a home-made one's ends" {
  set_time_limit(120s)
  (first, second) = (open_kitchen(), open_kitchen(link_to(bare_floor())))
  play(first, ["chess"])
  play(second, ["book"])
  outside = open_blank_tab()
  for key in first.stored_keys(:local) { outside.store(:local, key, none) }
  expect played(first) == ["chess"] and played(second) == []
  play(first, ["so"])
  play(second, ["zoo"])
  reload(first)
  reload(second)
  expect played(first) == ["chess", "so"] and played(second) == ["zoo"]
  second.click("Kitchens")
  expect home_made(second) == ["Bare Floor"]
}

test "the game goes on if the browser's storage is emptied, or full" {
  tab = open_kitchen()
  play(tab, ["so"])
  tab.store(:local, "progress", none)
  play(tab, ["it"])
  tab.set_storage_full(true)
  play(tab, ["toss"])
  tab.hide()
  tab.show()
  play(tab, ["us"])
  expect played(tab) == ["so", "it", "toss", "us"]
  expect tab.is_visible("Your changes couldn't be saved on this device.")
  tab.set_storage_full(false)
  play(tab, ["is"])
  reload(tab)
  expect played(tab) == ["so", "it", "toss", "us", "is"]
}

// Kitchen 3 has more stars than there are.
fn damaged_progress(last_played: Int) -> Text {
  won = `{"words":["chess","possess","possess","stress","chess"],"stars":3,"fewest_words":5}`
  records = `[[1,` + won + `],[2,{"words":["us"]}],[3,{"stars":7}]]`
  `{"last_played":` + "{last_played}" + `,"records":` + records + `}`
}

test "only the kitchen whose record is damaged starts afresh" {
  set_time_limit(120s)
  tab = open_saved(damaged_progress(2))
  expect tab.is_visible("Around the Corner") and played(tab) == ["us"]
  play(tab, ["so"])
  reload(tab)
  expect played(tab) == ["us", "so"]
  visit(tab, "/?kitchen=1")
  expect tab.is_visible("Home in 5 words!") and tab.is_visible(role(:img, "3 of 3 stars"))
  tab.click("Kitchens")
  expect tab.texts(css(".chooser small")) == ["5 words"]
  expect tab.count(css(".chooser a:first-child .earned")) == 3
    and tab.count(css(".chooser .earned")) == 3
  tab.click(css(".chooser a:nth-child(3)"))
  wait_for_scouts(tab)
  expect played(tab) == []
  play(tab, ["strawberries"])
  expect played(tab) == ["strawberries"]
}

test "if the kitchen last played can't be read, it's the first, and the records stay" {
  tab = open_saved(damaged_progress(99))
  expect tab.is_visible("Home in 5 words!") and tab.is_visible(role(:img, "3 of 3 stars"))
  visit(tab, "/?kitchen=2")
  expect played(tab) == ["us"]
}

test "saved text that can't be read at all gives a new game" {
  tab = open_saved(damaged_progress(2)[..60])
  expect tab.is_visible("The First Crumb") and played(tab) == []
  play(tab, ["so"])
  reload(tab)
  expect played(tab) == ["so"]
}

// The ways in which one entry of the saved records can be spoiled.
type Damage = entry | number | record | words | one_word | hint | stars | best | repeated_field

// No part of the progress can be any of these.
table Junk | json: Str {
  fraction | `2.5`
  huge     | `99999999999999999999`
  nested   | `[[null]]`
}

fn spoiled_entry(number: Int, damage: Damage, junk: Junk) -> Text {
  pattern = match damage {
    :entry => `?`
    :number => `[?,{"stars":1}]`
    :record => `[#,?]`
    :words => `[#,{"stars":1,"words":?}]`
    :one_word => `[#,{"words":["so",?]}]`
    :hint => `[#,{"words":["so"],"had_hint":?}]`
    :stars => `[#,{"words":["so"],"stars":?}]`
    :best => `[#,{"stars":1,"fewest_words":?}]`
    :repeated_field => `[#,{"stars":1,"stars":2}]`
  }

  pattern.replace("#", "{number}").replace("?", junk.json)
}

type Kept = whole(Record) | spoiled(Damage, Junk)
type SomeKitchens = List<Kept> where it.size <= 20

test "however records are damaged, the rest outlast a move" (kept: SomeKitchens, last: Junk?) {
  set_time_limit(120s)

  // The move is made in kitchen 1, so these are the kitchens from 2 on.
  entries = List.filled_by(kept.size, i => match kept[i] {
    :whole(record) => json.encode((i + 2, record))
    :spoiled(damage, junk) => spoiled_entry(i + 2, damage, junk)
  })

  last_played = last?.json else "1"
  tab = open_saved(`{"last_played":` + last_played + `,"records":[` + entries.join(",") + `]}`)
  play(tab, ["so"])
  after = json.decode<Progress>(tab.stored(:local, "progress") else panic("nothing was saved"))
  expect after.last_played == 1 and after.record_of(1) == Record { words: ["so"] }
  for i, before in kept {
    expect after.record_of(Number(i + 2))
      == if before is :whole(record) { record } else { Record {} }
  }
}

test "damage to the home-made kitchens costs the 64 nothing, nor the other way round" {
  tab = open_kitchen()
  play(tab, ["chess"])
  visit(tab, link_to(bare_floor()))
  play(tab, ["book"])
  (key, address, word) = each<(Text, Text, Text)>(
    ("home_made", "/", "chess"),
    ("progress", link_to(bare_floor()), "book"),
  )
  tab.store(:local, key, "\"")
  visit(tab, address)
  expect played(tab) == [word]
}
