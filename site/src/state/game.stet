// The kitchen that's being played, and what the player can do in it.
import router
import worker
import ../building/limits { Blueprint, Name, renamed }
import ../kitchens/attempt { Attempt }
import ../kitchens/puzzle { Id, scout }
import ./address { Place }
import ./arrival
import ./builder
import ./typing
import ./playback
import ./saved

pub type Stage = scouting | impassable | ready(Attempt)

live named: Place? = address.named()
pub live place: Place = @named else :kitchen(saved.kitchen_last_played())
pub var stage = Stage.scouting
pub live current: Attempt? = if @stage is :ready(game) { game } else { none }

// How many times a kitchen has been opened. Unlike the puzzle's id, a rename doesn't change it.
pub var visit = 0

// Any tab can change the kitchen last played, so only the address can keep this tab in its own.
task name_kitchen {
  run while @named is none

  // A home-made kitchen's address is just its link.
  id = saved.kitchen_last_played()
  router.replace(
    if id is :numbered(_) { router.with_current_query(address.of(id)) } else { address.of(id) }
  )
}

task open_kitchen {
  restart on @place

  // After a rename, the address only follows the game.
  if @current is some(game) and @place == :kitchen(game.puzzle.id) { return }

  @visit += 1
  @stage = :scouting
  playback.clear()
  arrival.clear()
  typing.set("")
  :kitchen(wanted) = @place else return

  // If the browser can't start a worker, the page waits for the scouts itself.
  scouted = await worker.run(() => scout(wanted)) else scout(wanted)
  found = scouted else {
    @stage = :impassable
    return
  }

  record = saved.record_of(wanted)
  show(Attempt.resume(found, record.words, record.had_hint))
  saved.note_opened(wanted)

  // If the list couldn't be saved, the draft is still the only lasting copy.
  if wanted is :home_made(blueprint) and saved.is_shelf_saved { builder.note_played(blueprint) }
}

// Choosing the kitchen that's already shown leaves the address alone, but counts as opening it.
pub fn note_chosen(id: Id) {
  if @current?.puzzle.id == some(id) { saved.note_opened(id) }
}

// The address can't go on naming a kitchen that's been removed, or a reload would bring it back.
pub fn remove(blueprint: Blueprint) {
  saved.forget(blueprint)
  if @place == :kitchen(:home_made(blueprint)) {
    router.replace(address.of(saved.kitchen_last_played()))
  }
}

pub fn rename(blueprint: Blueprint, name: Name) {
  if name == blueprint.name { return }
  saved.rename(blueprint, name)
  if @place == :kitchen(:home_made(blueprint)) {
    if edit @stage is :ready(game) { game.rename(name) }
    router.replace(address.of(:home_made(renamed(blueprint, name))))
  }

  // This tab may have slept through some moves, or be showing the name that's just been given back.
  catch_up()
}

// Another tab may be playing the same kitchen.
pub fn catch_up() {
  if @current is some(seen) and saved.newer_than(seen) is some(newer) { show(newer) }
}

fn show(resuming: Attempt) {
  arrival.clear()
  playback.cut_to_end(resuming.delivery)
  @stage = :ready(resuming)
  if resuming.delivery.is_home() { arrival.show_result() }
}

pub fn play(word: Str) -> Bool { change(it => it.play(word)) }

pub fn undo() { _ = change(it => it.undo()) }

pub fn start_over() {
  typing.set("")
  _ = change(it => it.start_over())
}

pub fn note_hint() -> Bool { make_move(it => it.note_hint()) }

fn change<E>(move: fn(edit Attempt) fails E) -> Bool fails E {
  if not make_move(move) { return false }

  delivery = @current?.delivery else panic("a move was just made")
  if arrival.has_arrived { playback.cut_to_end(delivery) } else { playback.follow(delivery) }
  arrival.clear()
  if delivery.is_home() { arrival.celebrate() }
  true
}

// Returns whether the move was made. A tab that was asleep may not have heard of another's moves,
// and then it shows those instead.
fn make_move<E>(move: fn(edit Attempt) fails E) -> Bool fails E {
  seen = @current else return false
  var now = seen
  move(edit now)
  is_kept = saved.keep(seen, now)
  if is_kept { @stage = :ready(now) } else { catch_up() }
  is_kept
}
