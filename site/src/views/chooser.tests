import test_tabs { css, role, wait }
import ../player { get_home, open_kitchen, play, way_home }

with test_tabs

test "the chooser keeps the best result, though a later one was worse" {
  tab = open_kitchen()
  get_home(tab)
  tab.click("Start over")
  tab.click("Take them back")
  play(tab, ["is", "is"] + way_home)
  tab.click("Kitchens")
  expect tab.texts(css(".chooser small")) == ["5 words"]
  expect tab.count(css(".chooser a:first-child .earned")) == 3
    and tab.count(css(".chooser .earned")) == 3
}

test "choosing a kitchen opens it, and Back returns" {
  tab = open_kitchen()
  tab.click("Kitchens")
  expect tab.is_disabled("Earlier kitchens")
  tab.click("Later kitchens")
  tab.click(css(".chooser strong", text: "12. Breakfast"))
  wait(1s)
  expect tab.count(role(:dialog)) == 0 and tab.texts(css("aside h2")) == ["Breakfast"]
  expect tab.address() == "/?kitchen=12"
  tab.back()
  wait(1s)
  expect tab.texts(css("aside h2")) == ["The First Crumb"]
}

test "the chooser opens at the round being played, and ends at the last kitchen" {
  tab = open_kitchen("/?kitchen=57")
  tab.click("Kitchens")
  expect tab.is_visible("Kitchens 57 to 64") and tab.is_disabled("Later kitchens")
}
