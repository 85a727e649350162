import test_tabs { wait }
import ../player { get_home, open_kitchen, play, played, shows_cracker_at, way_home }

with test_tabs

test "Start over asks before it takes back many words" {
  tab = open_kitchen()
  play(tab, ["so", "it", "so", "it"])
  tab.click("Start over")
  expect tab.is_visible("Take back all 4 words?")
  tab.press("escape")
  expect played(tab).size == 4
  tab.click("Start over")
  tab.click("Take them back")
  expect played(tab) == []
}

test "after Undo, Enter plays the word that's waiting" {
  tab = open_kitchen()
  play(tab, ["so", "so"])
  tab.type("Your word", "toss")
  tab.click("Undo")
  tab.press("enter")
  expect played(tab) == ["so", "toss"]
}

test "clicking and typing at random breaks nothing" {
  set_time_limit(180s)
  tab = open_kitchen()
  play(tab, ["chess"])
  tab.run_random_steps(60)
}

test "Start over asks before it erases the words that got the cracker home" {
  tab = open_kitchen()
  get_home(tab)
  tab.click("Start over")
  tab.press("escape")
  expect played(tab) == way_home and tab.is_visible("Home in 5 words!")
}

test "at any point in a game, one click takes back three words at most" {
  set_time_limit(120s)
  tab = open_kitchen()
  for count in 1..=way_home.size {
    play(tab, way_home[played(tab).size..count])
    tab.click("Start over")
    expect tab.is_visible("Take back all {count} words?") == (count > 3)
    tab.press("escape")
    expect played(tab).size == if count > 3 { count } else { 0 }
  }
}

test "Undo takes back a word, even while the ants are pulling, and Start over takes back all" {
  tab = open_kitchen()
  play(tab, ["so", "so", "toss"])
  tab.click("Undo")
  wait(2s)
  expect played(tab) == ["so", "so"] and shows_cracker_at(tab, 220.0, 250.0)
  tab.click("Start over")
  expect played(tab) == [] and shows_cracker_at(tab, 140.0, 250.0)
}
