// Asking the scouts for the next word.
import worker
import ../rules/delivery { Delivery }
import ../scouts/search
import ./draft
import ./game

// The way home that the scouts last found. They keep to it while the player does, so that taking
// hint after hint can't lead in a circle.
var advice: Delivery? = none

// The delivery from which the scouts last found no way on.
var dead_end: Delivery? = none

pub live is_dead_end = @dead_end is some(it) and game.current?.delivery == some(it)

pub action ask() {
  restart if running

  current = game.current else return
  asked = current.delivery
  var word = next_word(current.puzzle.route, asked)
  if @advice is some(route) { word = next_word(route, asked) else word }
  if word is none {
    typed = draft.typed
    @advice = await worker.run(() => search.finish(asked)) else search.finish(asked)

    // The player may have gone on while the scouts were looking.
    if game.current?.delivery != some(asked) or draft.typed != typed { return }
    if @advice is some(route) { word = next_word(route, asked) }
  }

  if word is some(found) { offer(found) } else { @dead_end = asked }
}

fn offer(word: Str) {
  if not game.note_hint() { return }
  draft.set(word)
  Window.focus("word")
}

// The route's next word, if the player has kept to it so far.
fn next_word(route: Delivery, so_far: Delivery) -> Text? {
  count = so_far.hauls.size
  next = try route.hauls.get(count)
  if route.kitchen == so_far.kitchen and route.hauls[..count] == so_far.hauls {
    next.letters
  } else {
    none
  }
}
