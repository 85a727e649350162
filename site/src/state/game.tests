import test_tabs { BrowserTab, css }
import ../player { get_home, open_kitchen, played, wait_for_scouts }

with test_tabs

// The page shows this kitchen, and its address names it.
fn is_in_kitchen(tab: BrowserTab, wanted: Int) -> Bool {
  wait_for_scouts(tab)
  tab.has_text(css("aside hgroup"), "Kitchen {wanted}.") and tab.address() == "/?kitchen={wanted}"
}

test "a reload stays in its kitchen, though another tab has opened a different one" {
  first = open_kitchen()
  expect first.address() == "/?kitchen=1"
  player.play(first, ["chess"])
  _ = open_kitchen("/?kitchen=2")
  first.reload()
  expect is_in_kitchen(first, 1) and played(first) == ["chess"]
}

test "Back and Forward keep their kitchens after a reload, and a wrong number gives the last" {
  set_time_limit(120s)
  tab = open_kitchen()
  get_home(tab)
  tab.click("Next kitchen")
  tab.reload()
  expect is_in_kitchen(tab, 2)
  tab.back()
  expect is_in_kitchen(tab, 1) and tab.is_visible("Home in 5 words!")
  tab.forward()
  expect is_in_kitchen(tab, 2)
  tab.visit("/?kitchen=65")
  expect is_in_kitchen(tab, 2)
}
