// English's regular endings. The lists of words hold each one once, and these give its other forms.

// A noun's plural, which is also the form of a verb in "she pulls".
pub fn with_s(word: Str) -> Text {
  if ["s", "x", "z", "ch", "sh"].any(ending => word.ends_with(ending)) { return "{word}es" }
  if ends_in_consonant_and_y(word) { return "{without_last(word)}ies" }
  "{word}s"
}

// Adds an ending that begins with E, such as "ed", "er" or "est".
pub fn with_ending(word: Str, ending: Str) -> Text {
  if word.ends_with("e") { return without_last(word) + ending }
  if ends_in_consonant_and_y(word) { return "{without_last(word)}i{ending}" }
  word + ending
}

pub fn with_ing(word: Str) -> Text {
  if word.strip_suffix("ie") is some(stem) { return "{stem}ying" }
  drops_e = word.ends_with("e") and not word.ends_with("ee") and word != "dye"
  if drops_e { "{without_last(word)}ing" } else { "{word}ing" }
}

// Doubles the last letter, as "tug" needs before "ed" and "ing".
pub fn doubled(word: Str) -> Text { "{word}{Char(word[word.size - 1])}" }

fn ends_in_consonant_and_y(word: Str) -> Bool {
  word.ends_with("y") and not "aeiou".has(word[word.size - 2])
}

fn without_last(word: Str) -> Str { word.first_bytes(word.size - 1) }

expect ["ant", "dish", "pantry", "tray"].map(with_s) == ["ants", "dishes", "pantries", "trays"]
expect ["pull", "bake", "carry"].map(it => with_ending(it, "ed")) == ["pulled", "baked", "carried"]
expect ["pull", "bake", "agree", "tie"].map(with_ing) == ["pulling", "baking", "agreeing", "tying"]
expect with_ing(doubled("tug")) == "tugging"
