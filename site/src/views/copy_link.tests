import test_tabs { wait }
import ../building/samples { bare_floor }
import ../player { copied_address, link_to, open_kitchen, play }

with test_tabs

test "a home-made kitchen's result has Copy link first, and the link holds nothing else" {
  tab = open_kitchen("{link_to(bare_floor())}&from=mail#top")
  play(tab, ["book", "look", "hook", "zoo"])
  wait(3s)
  expect tab.is_visible("Home in 4 words!") and not tab.is_visible("Next kitchen")
  tab.press("enter")
  expect tab.copied() is none
  tab.press("tab")
  expect tab.is_focused("Copy link")
  tab.press("enter")
  expect tab.is_visible("Link copied. Send it to a friend!")
  expect copied_address(tab) == link_to(bare_floor())
}
