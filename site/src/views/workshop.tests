import test_tabs { BrowserTab, becomes_true, css, role, wait }
import ../building/samples { bare_floor }
import ../maker { add_block, center, is_offered, news, open_builder, send_scouts, sides }
import ../player {
  copied_address, link_to, open_kitchen, play, played, shows_cracker_at, take_hint, visit,
  wait_for_scouts, way_home,
}

with test_tabs

test "a renamed copy is scouted, played and sent, and leaves its original alone" {
  set_time_limit(120s)
  name = "Zoë & Al's #1 <b>"
  tab = open_kitchen()
  play(tab, ["chess"])
  tab.click("Build")
  tab.type("Name", name)
  expect not is_offered(tab) and send_scouts(tab) == "The scouts got home in 6 words."
  tab.click("Copy link")
  from_builder = copied_address(tab)
  tab.click("Play")
  wait_for_scouts(tab)
  play(tab, way_home)
  wait(7s)
  expect tab.is_visible("Home in 5 words!") and tab.is_visible(role(:img, "3 of 3 stars"))
  tab.press("tab")
  tab.press("enter")
  expect copied_address(tab) == from_builder and tab.address() == from_builder

  friend = open_kitchen(from_builder, browser: "friend")
  expect friend.texts(css("aside h2")) == [name] and played(friend) == []

  visit(tab, "/?kitchen=1")
  tab.click("Kitchens")
  expect played(tab) == ["chess"] and tab.count(css(".chooser nav .earned")) == 0
}

// Bare Floor, with two sponges that leave a gap between these heights.
fn build_gap(top: Int, bottom: Int) -> BrowserTab {
  tab = open_builder(link_to(bare_floor()))
  for (from, to) in [(14, top), (bottom, 586)] {
    add_block(tab, "sponge", 260, from, 340, to)
    expect sides(tab) == "260 {from} 340 {to}"
  }

  tab
}

test "a straight run through a narrow gap can be sent and played, and hints lead through it" {
  set_time_limit(120s)
  tab = build_gap(262, 338)
  expect send_scouts(tab) == "The scouts got home in 4 words." and is_offered(tab)
  tab.click("Copy link")
  friend = open_kitchen(copied_address(tab), browser: "friend")
  play(friend, ["book", "look", "hook", "zoo"])
  wait(4s)
  expect friend.is_visible("Home in 4 words!") and shows_cracker_at(friend, 460.0, 300.0)
  friend.click("Start over")
  friend.click("Take them back")
  play(friend, ["book"])
  for _ in 0..3 {
    take_hint(friend)
    friend.press("enter")
  }

  expect becomes_true(10s, () => friend.is_visible("Home in 4 words!"))
}

test "a gap that's narrower than the cracker is neither played nor sent" {
  set_time_limit(120s)
  tab = build_gap(267, 333)
  expect send_scouts(tab) == "The scouts gave up. Try wider gaps, or handier letters."
  expect not is_offered(tab)
}

test "an edit withdraws Play and Copy link, even if it's made while the scouts are out" {
  tab = open_builder()
  _ = send_scouts(tab)
  expect is_offered(tab)
  tab.type("Name", "Another")
  expect not is_offered(tab)
  tab.click("Send the scouts")
  expect news(tab) == "The scouts are looking for a way…"
  tab.type("Name", "A third")
  wait(2s)
  expect not is_offered(tab)
  _ = send_scouts(tab)
  expect is_offered(tab)
}

fn tab_to(tab: BrowserTab, control: Str) {
  for _ in 0..40 {
    if tab.is_focused(control) { return }
    tab.press("tab")
  }

  panic("Tab doesn't reach {control}")
}

test "a kitchen can be built and played by keyboard alone" {
  set_time_limit(120s)
  tab = open_builder()
  for key in ["right", "shift+down", "s"] { tab.press(key) }
  expect center(tab) == "141 260"
  for key in ["space", "shift+left", "up"] { tab.press(key) }
  expect center(tab) == "740 349"
  for key in ["space", "delete", "delete"] { tab.press(key) }
  expect tab.count(css(".chosen option")) == 6
  tab_to(tab, "Add sugar cube")
  tab.press("enter")
  left = tab.value("Left").to_int() else panic("it has a left side")
  tab.press("shift+right")
  expect tab.value("Left") == "{left + 10}"
  tab_to(tab, "Width")
  for key in ["4", "5"] { tab.press(key) }
  expect tab.value("Right") == "{left + 55}"
  tab_to(tab, "Send the scouts")
  tab.press("enter")
  wait(1s)
  tab.press("tab")
  tab.press("enter")
  wait_for_scouts(tab)
  expect tab.is_focused("Your word") and tab.has_text(css("aside hgroup"), "Home-made.")
}

test "Undo takes back one press of an arrow, however long it was held" {
  tab = open_builder()
  for key in ["space", "space", "right"] { tab.press(key) }
  tab.key_down("right")
  for _ in 0..3 { tab.key_repeat("right") }
  tab.key_up("right")
  expect sides(tab) == "375 14 535 134"
  tab.press("up")
  expect news(tab) == "The cereal has to stay inside the skirting."
  tab.press("ctrl+z")
  expect sides(tab) == "371 14 531 134"
}

test "building at random breaks nothing" {
  set_time_limit(180s)
  open_builder().run_random_steps(60)
}

test "a phone shows the picture and the scouts' news together, wherever the panel is scrolled to" {
  tab = open_builder("/?kitchen=12")
  tab.resize(360, 640)
  tab.type("Name", "W".repeat(31))
  tab.focus(each("Name", "Back right ant"))
  (picture, trial) = (tab.bounding_box(css(".worktop")), tab.bounding_box(css(".trial")))
  expect picture.y >= 0.0 and picture.width == 344.0 and trial.y + trial.height <= 640.0
  expect not tab.overflows_horizontally(css("html"))
  expect news(tab) == "The name can have at most 30 characters."
}

test "Play is in view when the scouts get home, even in a low window" {
  tab = open_builder()
  tab.resize(1366, 650)
  _ = send_scouts(tab)
  expect tab.bounding_box("Play").y + tab.bounding_box("Play").height <= 650.0
}
