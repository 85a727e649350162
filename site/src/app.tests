import test_tabs { css, open_tab, wait }
import ./player { color_at, open_kitchen, play, played, shows_cracker_at }

with test_tabs

test "the walls are painted where the rules have them" {
  tab = open_kitchen()

  // The sponge's left side is at 395, and the bottom of the saucer is at 250.
  expect color_at(tab, "#scenery", 398.0, 450.0).b < 100
    and color_at(tab, "#scenery", 391.0, 440.0).b > 170
  expect color_at(tab, "#scenery", 450.0, 247.0).r < 120
    and color_at(tab, "#scenery", 450.0, 258.0).r > 170
}

test "a word moves the cracker, one tug after another" {
  tab = open_kitchen()
  expect shows_cracker_at(tab, 140.0, 250.0)
  play(tab, ["toss"])
  expect played(tab) == ["toss"] and not shows_cracker_at(tab, 220.0, 250.0)
  wait(1s)
  expect shows_cracker_at(tab, 220.0, 250.0) and not shows_cracker_at(tab, 140.0, 250.0)
}

test "Undo takes back a word, even while the ants are pulling, and Start over takes back all" {
  tab = open_kitchen()
  play(tab, ["so", "so", "toss"])
  tab.click("Undo")
  wait(2s)
  expect played(tab) == ["so", "so"] and shows_cracker_at(tab, 220.0, 250.0)
  tab.click("Start over")
  expect played(tab) == [] and shows_cracker_at(tab, 140.0, 250.0)
}

test "the help opens and closes, and takes no letters meanwhile" {
  tab = open_kitchen()
  tab.click("How to play")
  expect tab.has_text(css(".help"), "Build opens a copy")
  tab.press("s")
  tab.click("Got it")
  expect not tab.is_visible("Got it") and tab.value("Your word") == ""
}

test "no kitchen is shown until the scouts are back" {
  tab = open_tab("/")
  expect tab.is_visible("The scouts are looking for a way through kitchen 1…")
  expect tab.count(css("canvas")) == 0
  wait(1s)
  expect tab.is_visible("Kitchen 1. The scouts got home in 6 words.")
    and tab.count(css("canvas")) == 2
}

test "the picture says in words where the nest is" {
  tab = open_kitchen()
  play(tab, ["chess"])
  expect tab.name_of(css("#action"))
    == "From the cracker, the nest is 530 right and 60 down. A tug is 40."
}

test "a phone shows the picture, the field and the keys together, even for the longest word" {
  tab = open_kitchen("/?kitchen=3")
  tab.resize(360, 640)
  tab.type("Your word", "strawberries")
  keys = tab.bounding_box(css(".keys"))
  expect not tab.overflows_horizontally(css("html")) and keys.y + keys.height <= 640.0
  expect tab.bounding_box(css("#action")).width == 344.0
}

test "the sound can be turned off, and stays off" {
  tab = open_kitchen()
  expect tab.attribute("Sound", "aria-pressed") == "true"
  tab.click("Sound")
  tab.reload()
  expect tab.attribute("Sound", "aria-pressed") == "false"
}
