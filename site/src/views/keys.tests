import test_tabs { css }
import ../kitchens/published { published }
import ../kitchens/puzzle { last_number }
import ../player { open_kitchen, play, played }
import ../rules/delivery { Delivery }

with test_tabs

test "each key says which way its ant would pull next" {
  tab = open_kitchen()
  for label in ["S pulls right", "I pulls left", "N pulls up", "C pulls down"] {
    expect tab.is_visible(label)
  }

  expect tab.is_visible("D pulls up, turning 20° counterclockwise")
  expect tab.attribute(css(".key:first-child .way"), "style") == "rotate: 0deg;"

  // One A has been played and another is typed, which makes 40 degrees.
  play(tab, ["at"])
  tab.type("Your word", "a")
  expect tab.is_visible("S pulls down and right")
  expect tab.is_visible("A pulls down and left, turning 20° clockwise")
  expect tab.attribute(css(".key:first-child .way"), "style") == "rotate: 40deg;"
}

test "a key says when its ant is up against a wall" {
  tab = open_kitchen()
  play(tab, ["possess"])
  expect tab.count(css(".key.blocked")) == 0
  play(tab, ["so"])
  expect tab.is_visible("S pulls right, but a wall blocks it") and tab.is_visible("I pulls left")
}

test "a key types its letter, and Enter then plays the word" {
  tab = open_kitchen()
  tab.click("I pulls left")
  tab.click("S pulls right")
  tab.press("enter")
  expect played(tab) == ["is"]
}

test "typing goes to the field, wherever the focus was" {
  tab = open_kitchen()
  play(tab, ["so", "so"])
  tab.click("Undo")
  for letter in ["u", "s", "enter"] { tab.press(letter) }
  expect played(tab) == ["so", "us"]
}

test "a key's round arrow goes the way that its ant turns the cracker" {
  tab = open_kitchen()

  // The clockwise icon's stroke begins at its right edge, and only A turns clockwise.
  expect tab.texts(css(".key:has(small path[d^='M21']) .tile")) == ["A"]
}

test "a key shows only as much of a turn as a wall leaves room for" {
  tab = open_kitchen()

  // The center is at (140, 90). After 14 of D's steps, its corner is a pixel from the skirting.
  play(tab, ["nun", "nun"])
  expect tab.texts(css(".key small"))[4..] == ["14°", "20°"]
}

test "all the way through every kitchen, a key tells what its tug then does" {
  known = published(each(1..=last_number))
  for hauled in Delivery.of(known.kitchen, known.way_home).hauls {
    for member in known.kitchen.crew {
      next = tug(known.kitchen, member, hauled.from)
      turn = F64((next.end().angle - next.from.angle + 720).floor_mod(1440) - 720) / 4.0
      said = describe(next)
      expect said.contains("wall") == (next.steps < 20)
      expect said.contains("turning") == (turn != 0.0)
      if turn != 0.0 {
        way = if turn > 0.0 { "clockwise" } else { "counterclockwise" }
        expect said.contains("turning {turn.abs().round().to_fixed(0)}° {way}")
      }
    }
  }
}

test "a key adds a twelfth letter, but no thirteenth" {
  tab = open_kitchen()
  tab.paste("Your word", "  strawberrie")
  for _ in 0..2 { tab.click(css(".key:first-child")) }
  expect tab.value("Your word") == "strawberries"
}
