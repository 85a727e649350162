import test_tabs { BrowserTab, css, open_blank_tab }
import ../maker { center, choose, is_offered, news, open_builder, send_scouts, set, sides }
import ../player { color_at, hex, visit }

with test_tabs

// How many of the screen's pixels there are to one of the kitchen's.
fn scale(tab: BrowserTab) -> F64 { tab.bounding_box(css(".worktop")).width / 900.0 }

// Presses the mouse at the first of these points of the kitchen, and drags it through the rest.
fn hold(tab: BrowserTab, path: [(Int, Int)]) {
  for i, (x, y) in path {
    tab.point_at(css(".worktop"), F64(x) * scale(tab), F64(y) * scale(tab))
    if i == 0 { tab.pointer_down() }
  }
}

fn drag(tab: BrowserTab, path: [(Int, Int)]) {
  hold(tab, path)
  tab.pointer_up()
}

test "a thing is painted where it's dragged to, and Undo takes back the whole drag" {
  tab = open_builder()
  drag(tab, [(450, 450), (500, 400), (300, 420), (250, 430)])
  expect sides(tab) == "195 330 305 566"
  expect hex(color_at(tab, "#draft-scenery", 197.0, 450.0)) == "f6cf45"
  expect hex(color_at(tab, "#draft-scenery", 397.0, 450.0)) != "f6cf45"
  tab.click("Undo")
  expect sides(tab) == "395 350 505 586" and tab.is_disabled("Undo")
  expect hex(color_at(tab, "#draft-scenery", 397.0, 450.0)) == "f6cf45"
}

test "the cracker and the nest can be dragged, and a shaky click only chooses" {
  tab = open_builder()
  _ = send_scouts(tab)
  drag(tab, [(750, 350), (751, 351)])
  expect center(tab) == "750 350" and is_offered(tab) and tab.is_disabled("Undo")
  drag(tab, [(760, 350), (700, 450)])
  expect center(tab) == "690 450" and not is_offered(tab)
  drag(tab, [(140, 250), (200, 120)])
  expect center(tab) == "200 120" and hex(color_at(tab, "#draft-cracker", 230.0, 152.0)) == "cf9440"
}

test "a handle moves its side, and stops at a limit with the reason" {
  tab = open_builder()
  drag(tab, [(450, 450)])
  drag(tab, [(450, 350), (460, 330), (470, 310)])
  expect sides(tab) == "395 310 505 586"
  drag(tab, [(505, 448), (300, 448)])
  expect sides(tab) == "395 310 425 586"
  expect news(tab) == "The sponge has to be at least 30 pixels across both ways."
  drag(tab, [(410, 400), (410, 500)])
  expect sides(tab) == "395 310 425 586"
    and news(tab) == "The sponge has to stay inside the skirting."
  for _ in 0..2 { tab.click("Undo") }
  expect sides(tab) == "395 350 505 586" and tab.is_disabled("Undo")
}

test "a number that's being typed stays with its own item when another is dragged" {
  tab = open_builder()
  tab.type("Center X", "200")
  drag(tab, [(750, 350), (700, 350), (650, 350)])
  expect center(tab) == "650 350"
  choose(tab, "Cracker")
  expect center(tab) == "200 250"
}

test "both items are marked while one is where it can't be" {
  tab = open_builder()
  expect tab.count(css(".mark")) == 0
  drag(tab, [(750, 350), (450, 450)])
  expect tab.count(css(".mark")) == 2 and news(tab) == "The sponge can't overlap the nest's hole."
  drag(tab, [(450, 450), (650, 450)])
  expect tab.count(css(".mark")) == 0 and center(tab) == "650 450"
}

test "on a phone, a finger can move the smallest thing, and resize it" {
  tab = open_blank_tab()
  tab.add_touch_screen()
  tab.resize(376, 700)
  visit(tab, "/")
  tab.tap("Build")
  choose(tab, "Jam")
  set(tab, "Radius", 15)

  // The picture is at two fifths of its size, so the jam's center is at (320, 40).
  picture = css(".worktop")
  tab.finger_down(picture, 326.0, 46.0)
  tab.finger_move(picture, 266.0, 86.0)
  tab.finger_up()
  expect center(tab) == "650 200" and tab.value("Radius") == "15"
  tab.finger_down(picture, 288.0, 108.0)
  tab.finger_move(picture, 308.0, 128.0)
  tab.finger_up()
  expect center(tab) == "675 225" and tab.value("Radius") == "40"

  // A drag that the browser interrupts is called off.
  tab.finger_down(picture, 270.0, 90.0)
  tab.finger_move(picture, 100.0, 40.0)
  tab.cancel_touch()
  expect center(tab) == "675 225"
}
