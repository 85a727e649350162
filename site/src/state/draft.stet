// The letters that are being typed, and what they would do.
import ../rules/delivery { Delivery, Refusal }
import ../rules/haul { Haul, haul }
import ../words/words
import ./game

pub var typed = ""

// Whether the player has tried to play these very letters.
var was_tried = false

pub live letters: Text = @typed.trim().lower_ascii()

pub live preview: Haul? =
  game.current.map(it => haul(it.delivery.kitchen, it.delivery.pose(), @letters))

pub live is_playable = game.current is some(it) and it.delivery.refusal_of(@letters) is none
pub live was_refused = @was_tried and not @is_playable

// A space at the start would use up a place that a long word needs.
pub fn set(text: Str) {
  @typed = text.trim_start()
  @was_tried = false
}

// The focus goes to the field too, so that Enter then plays the word.
pub fn add(letter: Str) {
  if @typed.size < words.longest { set(@typed + letter) }
  Window.focus("word")
}

pub fn submit() {
  if @letters.is_empty() { return }
  @was_tried = true
  was_played = game.play(@letters) catch _ { false }
  if was_played { set("") }
}
