// The field for a word, with a sentence on what it would do.
import icons { Icon }
import ../rules/delivery { Delivery }
import ../rules/haul { Haul }
import ../state/address
import ../state/typing
import ../words/words
import ./tiles { Tiles }

pub view Entry(delivery: Delivery) {
  preview = typing.preview else return

  <form class="entry" class.refused={typing.was_refused} on.submit={typing.submit()}>
    <input
      id="word"
      aria-label="Your word"
      aria-describedby="verdict"
      placeholder="Type a word"
      autofocus
      autocomplete="off"
      autocapitalize="none"
      spellcheck="false"
      value={typing.typed}
      on.input={typing.set(value)}
      on.keydown.escape={typing.set("")}
    />
    <button class.primary={typing.is_playable}>"Pull" <Icon name={icons.corner_down_left}/></button>
    <div class="forecast">
      if not preview.letters.is_empty() { <Tiles kitchen={delivery.kitchen} hauled={preview}/> }
      <p id="verdict" role="status">
        if address.place == :kitchen(:numbered(1))
            and delivery.hauls.is_empty()
            and preview.letters.is_empty() {
          "Try "
          <b>"chess"</b>
          ". The C ant tugs once, the S ant tugs twice, and the other letters do nothing."
        } else {
          {verdict(delivery, preview, typing.was_refused)}
        }
      </p>
    </div>
  </form>
}

fn verdict(delivery: Delivery, preview: Haul, was_refused: Bool) -> Text {
  if preview.letters.is_empty() {
    return "Each ant tugs once for every time its letter appears. An outline shows where the cracker would end up."
  }

  match delivery.refusal_of(preview.letters) {
    none if delivery.kitchen.is_home(preview.end) => "That gets the cracker home!"
    none => tally(preview)
    some(:not_listed) if was_refused => "“{preview.letters}” isn't on the ants' list."
    some(:not_listed) if words.can_begin(preview.letters) => "That isn't a word on the list yet."
    some(:not_listed) => "No word on the list starts like that."
    some(:nobody_pulls) => "No ant wears any of those letters."
    some(:already_home) => "The cracker is home."
  }
}

fn tally(preview: Haul) -> Text {
  tugs = preview.tugs.size.with_noun("tug", "tugs")
  stopped = preview.tugs.count(it => it.was_stopped())
  if stopped == 0 {
    "{tugs}. Press Enter to pull."
  } else {
    "{tugs}, with {stopped} stopped by a wall."
  }
}
