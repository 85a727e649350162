// The kitchen that's being played, and what the player can do in it.
import router
import worker
import ../kitchens/puzzle { Number, Puzzle, scout }
import ../rules/delivery { Delivery, Refusal }
import ./draft
import ./playback

pub data Game { puzzle: Puzzle, delivery: Delivery }
pub type Stage = scouting | impassable | ready(Game)

pub live number: Number = number_in_address() else 1
pub var stage = Stage.scouting
pub live current: Game? = if @stage is :ready(game) { game } else { none }

fn number_in_address() -> Number? { Number.of(try (try router.query("kitchen")).to_int()) }

task open_kitchen {
  restart on @number

  @stage = :scouting
  draft.set("")
  wanted = @number

  // If the browser can't start a worker, the page waits for the scouts itself.
  scouted = await worker.run(() => scout(wanted)) else scout(wanted)
  found = scouted else {
    @stage = :impassable
    return
  }

  begun = Delivery(found.kitchen())
  playback.cut_to_end(begun)
  @stage = :ready(Game { puzzle: found, delivery: begun })
}

pub fn play(word: Str) { change(it => it.play(word)) }

pub fn undo() { change(it => it.undo()) }

pub fn start_over() { change(it => it = Delivery(it.kitchen)) }

fn change<E>(make_change: fn(edit Delivery) fails E) fails E {
  if edit @stage is :ready(game) {
    make_change(edit game.delivery)
    playback.follow(game.delivery)
  }
}
