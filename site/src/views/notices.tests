import test_tabs { BrowserTab, css, open_tab, role, wait }
import ../building/design { Design, Spot }
import ../building/samples { bare_floor, bare_floor_with, piece }
import ../player { link_to, open_kitchen, play, played, visit, wait_for_scouts }

with test_tabs

const damaged = "This link is damaged. It may have been cut short, so ask for it again."

fn saved_text(tab: BrowserTab) -> List<Text?> {
  tab.stored_keys(:local).map(key => tab.stored(:local, key))
}

test "a link that can't be played says why, offers Kitchens, and saves nothing" {
  set_time_limit(120s)
  whole = link_to(bare_floor())
  at_home = Design { ..bare_floor(), nest: Spot { x: 150, y: 300 } }
  walled_off = bare_floor_with([piece(:board, 300, 14, 330, 586)])
  (address, message) = each<(Text, Text)>(
    (whole[..whole.size - 1], damaged),
    (whole[..whole.size - 10], damaged),
    ("/?m=", damaged),
    ("/?m", damaged),
    ("/?kitchen=2&m=%ff%", damaged),
    (link_to(at_home), "This link's kitchen breaks a limit. The cracker can't start already home."),
    (link_to(walled_off), "The scouts found no way through this kitchen. Please choose another."),
  )

  tab = open_kitchen()
  play(tab, ["chess"])
  before = saved_text(tab)
  tab.visit(address)
  wait(1s)
  expect tab.texts(css("main [role=status]")) == [message] and tab.count(role(:field)) == 0
  expect tab.address() == address and saved_text(tab) == before
  tab.click("Open Kitchens")
  expect tab.count(css(".chooser a")) == 8
  visit(tab, "/")
  expect tab.address() == "/?kitchen=1" and played(tab) == ["chess"]
}

test "a home-made kitchen isn't shown or saved until the scouts are back" {
  tab = open_tab(link_to(bare_floor()))
  expect tab.has_text(css("main"), "The scouts are looking") and tab.count(css("canvas")) == 0
  expect saved_text(tab) == []
  wait_for_scouts(tab)
  expect tab.is_visible("Home-made. The scouts got home in 4 words.") and saved_text(tab) != []
}

test "no kitchen is shown until the scouts are back" {
  tab = open_tab("/")
  expect tab.is_visible("The scouts are looking for a way through kitchen 1…")
  expect tab.count(css("canvas")) == 0
  wait(1s)
  expect tab.is_visible("Kitchen 1. The scouts got home in 6 words.")
    and tab.count(css("canvas")) == 2
}
