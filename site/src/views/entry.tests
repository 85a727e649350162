import test_tabs { BrowserTab, css, wait }
import unicode
import ../player { color_at, open_kitchen, play, played, shows_cracker_at, way_home }

with test_tabs

fn verdict_on(tab: BrowserTab, letters: Str) -> Text {
  tab.type("Your word", letters)
  tab.texts(css("#verdict")).join("")
}

test "the sentence under the field says what the letters would do" {
  tab = open_kitchen()
  expect verdict_on(tab, "so") == "1 tug. Press Enter to pull."
  expect verdict_on(tab, "toss") == "2 tugs. Press Enter to pull."
  expect verdict_on(tab, "tos") == "That isn't a word on the list yet."
  expect verdict_on(tab, "sss") == "No word on the list starts like that."
  expect verdict_on(tab, "té1") == "No word on the list starts like that."
  expect verdict_on(tab, "the") == "No ant wears any of those letters."

  // The saucer is about 199 pixels ahead of the cracker, so the fifth tug by S reaches it.
  play(tab, ["toss"])
  expect verdict_on(tab, "possess") == "4 tugs, with 2 stopped by a wall."
  expect tab.texts(css(".forecast .worn")) == ["S", "S", "S", "S"]
  expect tab.count(css(".forecast .stopped")) == 2
}

test "saucepan and bringing are played, with a tug for each letter that an ant wears" {
  set_time_limit(120s)
  tab = open_kitchen()
  play(tab, ["saucepan"])
  expect tab.texts(css(".played .worn")) == ["S", "A", "C", "A", "N"]
  tab.click("Undo")
  play(tab, ["Bringing"])
  wait(5s)
  expect tab.texts(css(".played .worn")) == ["I", "N", "I", "N"]
  expect tab.count(css(".played .stopped")) == 1 and shows_cracker_at(tab, 74.0, 170.0)
  play(tab, ["stomachs", "stomaches", "bringed", "forgetted"])
  expect played(tab) == ["bringing", "stomachs"]
  expect tab.has_text(css("aside hgroup"), "The scouts got home in 6 words.")
}

test "a word that isn't listed moves nothing, and stays to be corrected" {
  tab = open_kitchen()
  play(tab, ["sss"])
  wait(1s)
  expect tab.is_visible("“sss” isn't on the ants' list.") and tab.value("Your word") == "sss"
  expect played(tab) == []
  tab.press("escape")
  expect tab.value("Your word") == "" and shows_cracker_at(tab, 140.0, 250.0)
}

test "capitals and stray spaces don't matter, and a second Enter does nothing" {
  tab = open_kitchen()
  play(tab, [" ToSS "])
  tab.press("enter")
  expect played(tab) == ["toss"] and tab.count(css(".refused")) == 0
}

test "the outline is where the word then takes the cracker" {
  tab = open_kitchen()
  tab.type("Your word", "stress")

  // Its front edge is at 140 + 3 * 40 + 58.
  edge = color_at(tab, "#action", 318.0, 270.0)
  expect edge.g > edge.r + 50 and edge.a > 200 and color_at(tab, "#action", 322.0, 270.0).a == 0
  tab.press("enter")
  wait(2s)
  expect shows_cracker_at(tab, 260.0, 250.0)
}

test "the first kitchen suggests a word, which does what the tip says" {
  tab = open_kitchen()
  expect tab.has_text(css("#verdict"), "Try chess.")
  tab.type("Your word", "chess")
  expect tab.texts(css(".forecast .worn")) == ["C", "S", "S"]
  tab.click("Pull")
  expect played(tab) == ["chess"] and not tab.has_text(css("#verdict"), "Try chess.")
}

test "a space before the longest word doesn't cost it its last letter" {
  tab = open_kitchen()
  tab.press("space")
  for letter in "strawberries".chars { tab.press("{letter}") }
  tab.press("enter")
  expect played(tab) == ["strawberries"]
}

test "the field takes all of a word of any length, however many spaces came first" {
  set_time_limit(120s)
  tab = open_kitchen()
  for size in 2..=words.longest {
    word = words.all.first_where(it => it.size == size) else panic("there are words of each length")
    for _ in 0..size % 5 { tab.press("space") }
    for letter in word.chars { tab.press("{letter}") }
    expect tab.name_of(css(".forecast .tiles")) == word
    tab.press("escape")
  }
}

test "a waiting word is marked as refused just while it would be, however the game goes back" {
  (word, is_listed) = each(("so", true), ("sss", false))
  tab = open_kitchen()
  play(tab, way_home + [word])
  if each(true, false) {
    tab.click("Undo")
  } else {
    tab.store(:local, "progress", `{"records":[[1,{"words":["chess"]}]]}`)
  }

  expect tab.value("Your word") == word and played(tab).size < way_home.size
  expect (tab.count(css(".refused")) == 0) == is_listed
}

test "spaces round a pasted word don't cost it a letter" {
  tab = open_kitchen()
  tab.paste("Your word", "  strawberries  ")
  tab.press("enter")
  expect played(tab) == ["strawberries"]
  expect tab.texts(css(".played .worn")) == ["S", "A", "I", "S"]
}

type Way = typed | pasted | pasted_in_halves | pasted_over_a_word | last_letter_put_in

fn enter(tab: BrowserTab, way: Way, before: Str, word: Str, after: Str) {
  match way {
    :typed => tab.type("Your word", before + word + after)
    :pasted => tab.paste("Your word", before + word + after)
    :pasted_in_halves => {
      tab.paste("Your word", before + word[..word.size / 2])
      tab.paste("Your word", word[word.size / 2..] + after)
    }
    :pasted_over_a_word => {
      tab.paste("Your word", "strawberries")
      tab.press("ctrl+a")
      tab.paste("Your word", before + word + after)
    }
    :last_letter_put_in => {
      tab.paste("Your word", before + word[..word.size - 1] + after)
      held = tab.value("Your word")
      for _ in held[unicode.trim(held).size..].chars { tab.press("left") }
      tab.press(word[word.size - 1..])
    }
  }
}

test "however a word is entered, with any spaces round it, the field has its first twelve letters" {
  set_time_limit(120s)
  way = each(Way.all)
  tab = open_kitchen()
  many = " ".repeat(13)
  for (before, after) in [
    ("", ""),
    (" ", ""),
    ("", " "),
    (many[..], many[..]),
    ("\u{a0} ", "\u{a0}"),
  ] {
    for size in [2, 11, 12, 13, 15] {
      word = "abcdefghijklmno"[..size]
      enter(tab, way, before, word, after)
      expect tab.attribute(css(".forecast .tiles"), "aria-label") == word.first_bytes(12)
      expect unicode.trim(tab.value("Your word")) == word.first_bytes(12)
      tab.press("escape")
    }
  }
}

test "a full field takes no more letters, wherever they're put, but one can be replaced" {
  tab = open_kitchen()
  play(tab, ["strawberriez"])
  for key in ["s", "left", "x", "space", "home", "x"] { tab.press(key) }
  expect tab.value("Your word") == "strawberriez" and tab.count(css(".refused")) == 1
  for key in ["end", "shift+left", "s", "enter"] { tab.press(key) }
  expect played(tab) == ["strawberries"]
}
