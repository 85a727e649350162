import test_tabs { BrowserTab, css, wait }
import ../player { color_at, get_home, open_kitchen, play, played, shows_cracker_at }

with test_tabs

test "the cracker is painted turned, with its ants" {
  tab = open_kitchen()
  play(tab, ["at"])
  wait(1s)

  // The center is at (140, 290), and 20 degrees clockwise puts the red S ant's back at (194, 310).
  back = color_at(tab, "#action", 203.0, 310.0)
  head = color_at(tab, "#action", 215.0, 317.0)
  expect back.r > 190 and back.g < 80
  expect head.a == 255 and head.r < 70
}

test "the nest's hole is where the cracker has to stop" {
  tab = open_kitchen()
  for (x, y) in [(0.0, -1.0), (0.0, 1.0), (-1.0, 0.0), (1.0, 0.0)] {
    expect color_at(tab, "#scenery", 750.0 + x * 37.0, 350.0 + y * 37.0).r < 130
    expect color_at(tab, "#scenery", 750.0 + x * 45.0, 350.0 + y * 45.0).r > 160
  }
}

test "the trail reaches only as far as the replay has" {
  tab = open_kitchen()
  get_home(tab)

  // The first word began at (140, 250), and the fourth at (540, 290).
  expect color_at(tab, "#action", 540.0, 293.0).a == 255
  tab.type("Replay position", "100")
  expect color_at(tab, "#action", 140.0, 253.0).a == 255
    and color_at(tab, "#action", 540.0, 293.0).a == 0
}

// The word in the caption, from the letter that's being pulled on.
fn being_pulled(tab: BrowserTab) -> Text {
  tab.texts(css(".caption .pulling, .caption .pulling ~ .tile")).join("")
}

test "each tug is seen once and in turn, even if frames are slow and the words come at once" {
  set_time_limit(120s)
  frame_rate = each(2, 30)
  tab = open_kitchen()
  tab.set_frame_rate(frame_rate)
  play(tab, ["chess", "is"])
  var seen: List<Text> = [being_pulled(tab)]
  for _ in 0..90 {
    wait(1s / frame_rate)
    seen.push(being_pulled(tab))
    if seen.last() == "" { break }
  }

  seen.dedup()
  expect seen == ["CHESS", "SS", "S", "IS", "S", ""]
}

test "the ant that's seen to strain is the one whose turn it is" {
  tab = open_kitchen()
  get_home(tab)

  // Halfway through its tug, the purple C ant is at (140, 304), and glows for 21 pixels around.
  tab.type("Replay position", "10")
  glow = color_at(tab, "#action", 121.0, 309.0)
  expect glow.b > glow.g + 50 and color_at(tab, "#action", 203.0, 289.0).r < 100

  // Then it's the red S ant's turn, at (218, 290).
  tab.type("Replay position", "30")
  red = color_at(tab, "#action", 223.0, 309.0)
  expect red.r > red.g + 50 and color_at(tab, "#action", 141.0, 329.0).b < 100
}

// The other tests read each canvas by itself, and wouldn't notice if one slid off the other.
test "the cracker's canvas lies exactly on the walls', at any size or zoom" {
  tab = open_kitchen()
  (width, height) = each((1280, 800), (360, 640))
  tab.resize(width, height)
  whole = tab.bounding_box(css("#scenery"))
  expect tab.bounding_box(css("#action")) == whole
    and (whole.width / whole.height - 1.5).abs() < 0.01
  tab.double_click(css("#action"))
  wait(1s)
  zoomed = tab.bounding_box(css("#scenery"))
  expect tab.bounding_box(css("#action")) == zoomed and zoomed.width > whole.width * 1.5
}

test "a word moves the cracker, one tug after another" {
  tab = open_kitchen()
  expect shows_cracker_at(tab, 140.0, 250.0)
  play(tab, ["toss"])
  expect played(tab) == ["toss"] and not shows_cracker_at(tab, 220.0, 250.0)
  wait(1s)
  expect shows_cracker_at(tab, 220.0, 250.0) and not shows_cracker_at(tab, 140.0, 250.0)
}

test "the picture says in words where the nest is" {
  tab = open_kitchen()
  play(tab, ["chess"])
  expect tab.name_of(css("#action"))
    == "From the cracker, the nest is 530 right and 60 down. A tug is 40."
}
