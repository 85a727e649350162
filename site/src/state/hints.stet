// Asking the scouts for the next word.
import worker
import ../rules/delivery { Delivery }
import ../scouts/search
import ./opening
import ./typing
import ./game

// A way home. Its first `from` words are the player's, and only the rest are the scouts'.
data Advice { route: Delivery, from: Size }

// The way home that the scouts last found. They keep to it while the player does, so that taking
// hint after hint can't lead in a circle.
var advice: Advice? = none

// The delivery from which the scouts last found no way on.
var dead_end: Delivery? = none

pub live is_dead_end = @dead_end is some(it) and game.current?.delivery == some(it)

pub action ask() {
  restart if running

  current = game.current else return
  asked = current.delivery
  var word = next_word(Advice { route: current.puzzle.route, from: 0 }, asked)
  if @advice is some(earlier) { word = next_word(earlier, asked) else word }
  if word is none {
    (typed, openings) = (typing.typed, opening.count)
    way = await worker.run(() => search.for_hint(asked)) else search.for_hint(asked)
    @advice = way.map(route => Advice { route, from: asked.hauls.size })

    // The player may have gone on while the scouts were looking, even to a kitchen that differs
    // only in its name.
    if opening.count != openings { return }
    if game.current?.delivery != some(asked) or typing.typed != typed { return }
    if @advice is some(fresh) { word = next_word(fresh, asked) }
  }

  if word is some(found) { offer(found) } else { @dead_end = asked }
}

fn offer(word: Str) {
  if not game.note_hint() { return }
  typing.set(word)
  Window.focus("word")
}

// The scouts' next word, if the player has kept to their way so far.
fn next_word(given: Advice, so_far: Delivery) -> Text? {
  (route, count) = (given.route, so_far.hauls.size)
  if count < given.from { return none }
  next = try route.hauls.get(count)
  if route.kitchen == so_far.kitchen and route.hauls[..count] == so_far.hauls {
    next.letters
  } else {
    none
  }
}
