test "the list has everyday words, in their usual forms" {
  for word in ["ad", "ant", "ants", "tugged", "tugging", "hauls", "heaviest", "went", "zoos"] {
    expect is_listed(word)
  }
}

test "it doesn't have wrong forms, parts of words or nonsense" {
  for word in ["", "e", "eee", "tuged", "goed", "crac", "Ant", "ant ", "zzzz"] {
    expect not is_listed(word)
  }
}

test "every word can be typed and is found" {
  for word in all {
    expect 2 <= word.size <= longest and word.bytes.all(letter => letter is 'a'..='z')
    expect is_listed(word)
  }
}

test "the beginning of a word is told from a dead end" {
  expect can_begin("crac") and can_begin("cracker") and can_begin("z")
  expect not can_begin("crackerx") and not can_begin("zz")
}

test "it has these words from the kitchen, and these forms of irregular verbs" {
  things = """
    saucepan microwave dishwasher spoonful tablespoon colander grater anthill ceiling stomach seesaw
    """

  for word in things.words() { expect is_listed(word) and is_listed("{word}s") }
  for word in "cutlery bringing becoming beating bending bleeding forgets freezes".words() {
    expect is_listed(word)
  }

  for word in ["cutleries", "stomaches", "bringed", "forgetted"] { expect not is_listed(word) }
}
