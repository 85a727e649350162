// The game that's shown, and the player's moves in it.
import ../building/limits { Name }
import ../kitchens/attempt { Attempt }
import ../kitchens/puzzle { Id }
import ./arrival
import ./playback
import ./saved
import ./typing

pub type Stage = scouting | impassable | ready(Attempt)

pub var stage = Stage.scouting
pub live current: Attempt? = if @stage is :ready(game) { game } else { none }

pub fn is_in(id: Id) -> Bool { @current is some(game) and game.puzzle.id == id }

pub fn show(resuming: Attempt) {
  arrival.clear()
  playback.cut_to_end(resuming.delivery)
  @stage = :ready(resuming)
  if resuming.delivery.is_home() { arrival.show_result() }
}

pub fn show_impassable() { @stage = :impassable }

pub fn leave() {
  @stage = :scouting
  playback.clear()
  arrival.clear()
  typing.set("")
}

pub fn take_name(name: Name) {
  if edit @stage is :ready(game) { game.rename(name) }
}

// Another tab may be playing the same kitchen.
pub fn catch_up() {
  if @current is some(seen) and saved.newer_than(seen) is some(newer) { show(newer) }
}

pub fn play(word: Str) -> Bool {
  was_made = make_move(it => it.play(word))
  if was_made { animate() }
  was_made
}

pub fn undo() {
  if make_move(it => it.undo()) { animate() }
}

pub fn start_over() {
  typing.set("")
  if make_move(it => it.start_over()) { animate() }
}

pub fn note_hint() -> Bool { make_move(it => it.note_hint()) }

// Returns whether the move was made. A tab that was asleep may not have heard of another's moves,
// and then it shows those instead.
fn make_move<E>(move: fn(edit Attempt) fails E) -> Bool fails E {
  seen = @current else return false
  var now = seen
  move(edit now)
  is_kept = saved.keep(seen, now)
  if is_kept { @stage = :ready(now) } else { catch_up() }
  is_kept
}

// The picture follows a move that has changed the words.
fn animate() {
  delivery = @current?.delivery else panic("a move was just made")
  if arrival.has_arrived { playback.cut_to_end(delivery) } else { playback.follow(delivery) }
  arrival.clear()
  if delivery.is_home() { arrival.celebrate() }
}
