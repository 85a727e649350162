import test_tabs { css, wait }
import ./player { color_at, open_kitchen, play, played, shows_cracker_at }

with test_tabs

test "the walls are painted where the rules have them" {
  tab = open_kitchen()

  // The sponge's left side is at 395, and the bottom of the saucer is at 250.
  expect color_at(tab, "#scenery", 398.0, 450.0).b < 100
    and color_at(tab, "#scenery", 391.0, 440.0).b > 170
  expect color_at(tab, "#scenery", 450.0, 247.0).r < 120
    and color_at(tab, "#scenery", 450.0, 258.0).r > 170
}

test "a word moves the cracker, one tug after another" {
  tab = open_kitchen()
  expect shows_cracker_at(tab, 140.0, 250.0)
  play(tab, ["toss"])
  expect played(tab) == ["toss"] and not shows_cracker_at(tab, 220.0, 250.0)
  wait(1s)
  expect shows_cracker_at(tab, 220.0, 250.0) and not shows_cracker_at(tab, 140.0, 250.0)
}

test "Undo takes back a word, even while the ants are pulling, and Start over takes back all" {
  tab = open_kitchen()
  play(tab, ["so", "so", "toss"])
  tab.click("Undo")
  wait(2s)
  expect played(tab) == ["so", "so"] and shows_cracker_at(tab, 220.0, 250.0)
  tab.click("Start over")
  expect played(tab) == [] and shows_cracker_at(tab, 140.0, 250.0)
}
