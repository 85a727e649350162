// The letters that are being typed, and what they would do.
import unicode
import ../rules/delivery { Delivery, Refusal }
import ../rules/haul { Haul, haul }
import ../words/words
import ./game

pub var typed = ""

// Whether the player has tried to play these very letters.
var was_tried = false

pub live letters: Text = unicode.trim(@typed).lower_ascii()

pub live preview: Haul? =
  game.current.map(it => haul(it.delivery.kitchen, it.delivery.pose(), @letters))

pub live is_playable = game.current is some(it) and it.delivery.refusal_of(@letters) is none
pub live was_refused = @was_tried and not @is_playable

pub fn set(text: Str) {
  if adds_to_full_field(text) { return }
  @typed = fitted(text)
  @was_tried = false
}

// A full field takes nothing more, even in the middle, where it would push the last letter out.
fn adds_to_full_field(text: Str) -> Bool {
  shared = text.common_prefix(@typed).size
  text[shared..].ends_with(@typed[shared..])
    and @typed.char_list().count(it => not it.is_space()) == words.longest
}

// As much of the text as the field holds. Spaces don't count toward the limit, as they would with
// the field's own `maxlength`.
fn fitted(text: Str) -> Text {
  var kept = "", letter_count = 0
  for char in text.chars {
    if letter_count == words.longest { break }
    if not char.is_space() { letter_count += 1 }
    if letter_count > 0 { kept.push_char(char) }
  }

  kept
}

// The focus goes to the field too, so that Enter then plays the word.
pub fn add(letter: Str) {
  set(@typed + letter)
  Window.focus("word")
}

pub fn submit() {
  if @letters.is_empty() { return }
  @was_tried = true
  was_played = game.play(@letters) catch _ { false }
  if was_played { set("") }
}
