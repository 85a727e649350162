import test_tabs { BrowserTab, becomes_true, css, wait }
import ../building/samples { bare_floor }
import ../kitchens/published { published }
import ../kitchens/puzzle { Number }
import ../lister { home_made }
import ../player {
  choose_kitchen, color_at, get_home, link_to, open_kitchen, open_saved, play, played, saved_game,
  shows_cracker_at, take_hint, way_home,
}

with test_tabs

test "getting home is announced, and then the whole delivery is replayed" {
  tab = open_kitchen()
  get_home(tab)
  expect tab.is_visible("Home in 5 words!") and tab.is_visible("That's 1 fewer than the scouts.")
  expect tab.count(css(".cheer")) == 1 and shows_cracker_at(tab, 740.0, 330.0)
  wait(2s)
  expect tab.texts(css(".caption .pulling")) == ["C"] and tab.count(css(".cheer")) == 0
  wait(6s)
  expect tab.value("Replay position") == "340" and shows_cracker_at(tab, 740.0, 330.0)
}

test "a result says how to earn the next star, and Home-made shows the best of each game" {
  set_time_limit(120s)
  tab = open_kitchen(link_to(bare_floor()))
  play(tab, ["so", "so", "book", "look", "hook"])
  wait_for_result(tab)
  expect tab.texts(css("#result strong, #result p"))
    == ["Home in 5 words!", "The scouts took 1 fewer.", "Match the scouts for the third star."]

  // Once the replay has ended, Play starts it again.
  wait(6s)
  expect tab.value("Replay position") == "160"
  tab.click("Play")
  expect tab.value("Replay position") == "0" and tab.is_visible("Pause")

  tab.click("Start over")
  tab.click("Take them back")
  take_hint(tab)
  tab.type("Your word", "")
  play(tab, ["book", "look", "hook", "zoo"])
  wait_for_result(tab)
  expect tab.texts(css("#result strong, #result p")) == [
    "Home in 4 words!",
    "That's just as few as the scouts.",
    "Get home without a hint for a second star.",
  ]
  tab.click("Kitchens")
  expect home_made(tab) == ["Bare Floor 4 words"] and tab.count(css(".home-made .earned")) == 2
}

test "the word that would finish says so, and undoing it on the way calls off the party" {
  tab = open_kitchen()
  play(tab, way_home[..4])
  tab.type("Your word", "chess")
  expect tab.is_visible("That gets the cracker home!")
  tab.press("enter")
  play(tab, ["so"])
  expect tab.is_visible("The cracker is home.") and played(tab) == way_home
  tab.click("Undo")
  wait(10s)
  expect not tab.is_visible("Next kitchen") and played(tab) == way_home[..4]
}

test "the replay can be moved to any moment, and stays there until it's played" {
  tab = open_kitchen()
  get_home(tab)
  tab.type("Replay position", "100")
  wait(3s)
  expect shows_cracker_at(tab, 300.0, 290.0)
  tab.click("Play")
  wait(1s)
  tab.click("Pause")
  stopped_at = tab.value("Replay position")
  wait(1s)
  expect tab.value("Replay position") == stopped_at and 140 < (stopped_at.to_int() else 0) <= 160
}

test "the scouts' delivery can be watched, and Undo then goes back to the player's own" {
  tab = open_kitchen()
  get_home(tab)
  tab.click("The scouts'")
  expect played(tab) == ["sass", "sods", "boss", "sass", "spans", "ands"]
  expect tab.is_visible("The scouts' 6 words") and shows_cracker_at(tab, 140.0, 250.0)
  tab.click("Undo")
  expect played(tab) == way_home[..4] and shows_cracker_at(tab, 660.0, 290.0)
  expect tab.is_visible("4 words") and tab.is_visible("Your word")
}

test "the next kitchen starts afresh, even in the middle of the cheering" {
  tab = open_kitchen()
  get_home(tab)
  tab.click("Next kitchen")
  wait(3s)
  expect tab.is_visible("Around the Corner") and tab.is_visible("No words yet")
  expect shows_cracker_at(tab, 120.0, 115.0) and tab.is_focused("Your word")
}

test "letters that were typed on the way home leave no outline over the replay" {
  tab = open_kitchen()
  play(tab, way_home)
  tab.type("Your word", "cc")
  wait(1s)
  expect color_at(tab, "#action", 770.0, 435.0).a > 0
  wait(6s)
  expect tab.is_visible("Next kitchen") and color_at(tab, "#action", 770.0, 435.0).a == 0
}

test "a word that was refused on the way home is no longer marked so after Undo" {
  tab = open_kitchen()
  play(tab, way_home + ["so"])
  expect tab.count(css(".refused")) == 1
  tab.click("Undo")
  expect tab.is_visible("1 tug. Press Enter to pull.") and tab.count(css(".refused")) == 0
}

test "stray keys don't skip the replay, and Tab and Enter then go to the next kitchen" {
  set_time_limit(120s)
  tab = open_kitchen()
  get_home(tab)
  for key in ["enter", "space", "s", "enter"] { tab.press(key) }
  wait(2s)
  expect tab.texts(css("aside h2")) == ["The First Crumb"]
  expect tab.texts(css(".caption .pulling")) == ["C"]
  wait(6s)
  expect tab.value("Replay position") == "340" and tab.is_visible("Home in 5 words!")
  tab.press("tab")
  tab.press("enter")
  wait(1s)
  expect tab.texts(css("aside h2")) == ["Around the Corner"] and tab.is_focused("Your word")
}

// The ways in which a result can come to be shown.
type Arrival =
  | by_enter
  | by_pull_button
  | with_focus_elsewhere
  | behind_help
  | behind_chooser
  | behind_question
  | on_loading
  | by_back
  | by_chooser
  | from_another_tab
  | on_waking

fn show_result(number: Number, how: Arrival) -> BrowserTab {
  words = published(number).way_home
  last = words.last() else panic("no kitchen starts at home")
  (won, nearly) = (saved_game(number, words), saved_game(number, words[..words.size - 1]))
  tab = open_saved(
    if how is :on_loading | :by_back | :by_chooser { won } else { nearly },
    "/?kitchen={number}",
  )

  match how {
    :by_enter => play(tab, [last])
    :by_pull_button => {
      tab.type("Your word", last)
      tab.click("Pull")
    }
    :with_focus_elsewhere => {
      play(tab, [last])
      tab.focus("Undo")
    }
    :behind_help => arrive_behind(tab, last, "How to play")
    :behind_chooser => arrive_behind(tab, last, "Kitchens")
    :behind_question => arrive_behind(tab, last, "Start over")
    :on_loading => {}
    :by_back => {
      choose_kitchen(tab, 2)
      tab.back()
    }
    :by_chooser => {
      choose_kitchen(tab, 2)
      choose_kitchen(tab, (number - 1) % 8 + 1)
    }
    :from_another_tab => tab.store(:local, "progress", won)
    :on_waking => {
      tab.store(:local, "progress", won, is_heard: false)
      tab.click("Undo")
    }
  }

  wait_for_result(tab)
  tab
}

fn wait_for_result(tab: BrowserTab) {
  expect becomes_true(10s, () => tab.count(css(".finish")) == 1)
}

// The cracker arrives while this button's dialog is open.
fn arrive_behind(tab: BrowserTab, word: Str, button: Str) {
  play(tab, [word])
  tab.click(button)
  expect tab.count(css("dialog")) == 1 and tab.count(css(".finish")) == 0
  wait(3s)
  tab.press("escape")
}

test "however a result comes, stray keys work nothing, and one Tab reaches its first control" {
  set_time_limit(120s)
  (number, first_control) = each((1, "Next kitchen"), (64, "Your delivery"))
  tab = show_result(Number(number), each(Arrival.all))
  before = tab.screen()
  for key in ["enter", "space", "s", "shift+a", "enter"] {
    tab.press(key)
    expect tab.screen() == before
  }

  tab.press("tab")
  expect tab.is_focused(first_control)
}

test "in a small window, a stray Space doesn't scroll the replay out of sight" {
  tab = open_kitchen()
  tab.resize(360, 560)
  get_home(tab)
  tab.press("space")
  wait(1s)
  expect tab.bounding_box(css("#action")).y >= 0.0
}
