import test_tabs { css, wait }
import ../maker { center, choose, is_offered, news, open_builder, put, send_scouts, set, sides }
import ../player { open_kitchen, play }

with test_tabs

test "the copy has the cracker at its start, and shows each item's pixels" {
  tab = open_kitchen()
  play(tab, ["chess"])
  tab.click("Build")
  expect center(tab) == "140 250"
  choose(tab, "Nest")
  expect center(tab) == "750 350"
  choose(tab, "Mug")
  expect center(tab) == "450 192" and tab.value("Radius") == "58"
  choose(tab, "Sponge")
  expect sides(tab) == "395 350 505 586"
    and tab.value("Width") == "110"
    and tab.value("Height") == "236"
}

test "a second thing of a kind is numbered, in the list and in a reason, until the first goes" {
  tab = open_builder()
  tab.click("Add mug")
  expect tab.texts(css(".chosen option"))
    == ["Cracker", "Nest", "Cereal", "Mug", "Sponge", "Orange", "Jam", "Mug 2"]
  put(tab, "Mug 2", 140, 250)
  expect news(tab) == "The cracker can't start touching the mug 2."
  choose(tab, "Mug")
  tab.click("Remove")
  expect tab.texts(css(".chosen option"))
    == ["Cracker", "Nest", "Cereal", "Sponge", "Orange", "Jam", "Mug"]
  expect news(tab) == "The cracker can't start touching the mug."
}

test "a side that's typed past the opposite one brings it along, as far as the skirting" {
  tab = open_builder()
  choose(tab, "Sponge")
  set(tab, "Right", 100)
  expect sides(tab) == "14 350 100 586"
  choose(tab, "Cereal")
  set(tab, "Top", 500)
  expect sides(tab) == "370 500 530 586"
}

test "a sponge that closes the gap defeats the scouts, even if it grows while they're out" {
  set_time_limit(120s)
  tab = open_builder()
  choose(tab, "Sponge")
  set(tab, "Top", 310)
  expect sides(tab) == "395 310 505 586"
  expect send_scouts(tab).starts_with("The scouts gave up.") and not is_offered(tab)
  choose(tab, "Nest")
  tab.click("Undo")
  expect sides(tab) == "395 350 505 586" and tab.is_disabled("Undo")
  tab.click("Send the scouts")
  set(tab, "Top", 310)
  wait(2s)
  expect not is_offered(tab) and not news(tab).contains("got home")
}

test "a number that's refused gets its reason, and changes nothing" {
  (typed, reason) = each(
    ("13", "The sponge has to stay inside the skirting."),
    ("3000", "The sponge has to stay inside the skirting."),
    ("31.5", "Top has to be a whole number of pixels."),
  )

  tab = open_builder()
  choose(tab, "Sponge")
  tab.type("Top", typed)
  expect tab.value("Top") == typed
  tab.press("tab")
  expect news(tab) == reason and sides(tab) == "395 350 505 586" and tab.is_disabled("Undo")
}

type Slip = on_mug | at_home | under_sponge | too_thin | unnamed

test "each broken limit is named, and keeps the scouts in until it's put right" {
  tab = open_builder()
  reason = match Slip.all[each(0..Slip.all.size)] {
    :on_mug => {
      put(tab, "Cracker", 450, 192)
      "The cracker can't start touching the mug."
    }
    :at_home => {
      put(tab, "Nest", 150, 250)
      "The cracker can't start already home."
    }
    :under_sponge => {
      put(tab, "Nest", 450, 450)
      "The sponge can't overlap the nest's hole."
    }
    :too_thin => {
      choose(tab, "Sponge")
      set(tab, "Width", 30)
      expect tab.is_enabled("Send the scouts")
      set(tab, "Width", 29)
      "The sponge has to be at least 30 pixels across both ways."
    }
    :unnamed => {
      tab.type("Name", "")
      "The kitchen needs a name."
    }
  }

  expect news(tab) == reason and tab.is_disabled("Send the scouts") and not is_offered(tab)
  while tab.is_enabled("Undo") { tab.click("Undo") }
  expect tab.is_enabled("Send the scouts")
}
