import test_tabs { BrowserTab, css, wait }
import ../building/samples { bare_floor }
import ../maker {
  add_block, center, choose, is_offered, news, open_builder, put, scout_and_play, send_scouts,
  sides,
}
import ../player { copied_address, link_to, play, shows_cracker_at }

with test_tabs

test "Bare Floor can be built from kitchen 1, and its link is just that kitchen" {
  tab = open_builder()
  for thing in ["Sponge", "Cereal", "Jam", "Mug", "Orange"] {
    choose(tab, thing)
    tab.click("Remove")
  }

  put(tab, "Cracker", 140, 300)
  put(tab, "Nest", 460, 300)
  tab.type("Front ant", "O")
  tab.type("Name", "Bare Floor")
  expect send_scouts(tab) == "The scouts got home in 4 words."
  tab.click("Copy link")
  expect copied_address(tab) == link_to(bare_floor())
}

test "a thing that's added outlasts a reload, and stops the cracker" {
  set_time_limit(120s)
  tab = open_builder(link_to(bare_floor()))
  add_block(tab, "sugar cube", 300, 250, 370, 350)
  tab.reload()
  choose(tab, "Sugar cube")
  expect sides(tab) == "300 250 370 350"
  scout_and_play(tab)
  play(tab, ["book", "look"])
  wait(3s)
  expect shows_cracker_at(tab, 240.0, 300.0) and tab.count(css(".played .stopped")) == 2
}

fn thing_count(tab: BrowserTab) -> Int { tab.count(css(".chosen option")) - 2 }

test "a 20th thing is allowed, and a 21st is refused" {
  tab = open_builder()
  for _ in 0..15 { tab.click("Add mug") }
  expect thing_count(tab) == 20 and tab.is_enabled("Send the scouts")
  tab.click("Add pie")
  expect thing_count(tab) == 20 and news(tab) == "A kitchen can have at most 20 things."
  tab.click("Undo")
  expect thing_count(tab) == 19
}

test "Undo brings a removed thing back, and chooses it" {
  tab = open_builder()
  choose(tab, "Sponge")
  tab.click("Remove")
  expect thing_count(tab) == 4
  tab.click("Undo")
  expect thing_count(tab) == 5 and sides(tab) == "395 350 505 586"
}

test "the cracker turns by quarters, and its ants with it" {
  tab = open_builder(link_to(bare_floor()))
  tab.click("Turn")
  expect center(tab) == "140 300"
  scout_and_play(tab)
  expect tab.is_visible("O pulls down") and tab.is_visible("N pulls right")
}

test "two ants with one letter are named and marked, until one changes" {
  tab = open_builder()
  tab.type("Back ant", "S")
  expect news(tab) == "Only one ant can wear S." and tab.is_disabled("Send the scouts")
  expect tab.count(css("select[aria-invalid=true]")) == 2 and not is_offered(tab)
  tab.type("Front ant", "I")
  expect tab.count(css("select[aria-invalid=true]")) == 0 and tab.is_enabled("Send the scouts")
}
