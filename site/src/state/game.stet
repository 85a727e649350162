// The kitchen that's being played, and what the player can do in it.
import router
import worker
import ../kitchens/attempt { Attempt }
import ../kitchens/puzzle { Number, scout }
import ./draft
import ./playback
import ./saved

const cheering_time = 1.8s

pub type Stage = scouting | impassable | ready(Attempt)
pub type Replayed = player | scouts

// It's read just once, so that playing in another tab doesn't change this one's kitchen.
var resumed = saved.last_played()

pub live number: Number = number_in_address() else @resumed
pub var stage = Stage.scouting
pub live current: Attempt? = if @stage is :ready(game) { game } else { none }

// The cracker has been seen to reach the nest, and so the page offers the replay.
pub var has_arrived = false
pub var replayed = Replayed.player
pub live is_cheering = @has_arrived and celebrate.running

fn number_in_address() -> Number? { Number.of(try (try router.query("kitchen")).to_int()) }

task open_kitchen {
  restart on @number

  @stage = :scouting
  playback.clear()
  leave_replay()
  draft.set("")
  wanted = @number

  // If the browser can't start a worker, the page waits for the scouts itself.
  scouted = await worker.run(() => scout(wanted)) else scout(wanted)
  found = scouted else {
    @stage = :impassable
    return
  }

  record = saved.record_of(wanted)
  begun = Attempt.resume(found, record.words, record.had_hint)
  playback.cut_to_end(begun.delivery)
  @stage = :ready(begun)
  @has_arrived = begun.delivery.is_home()
  saved.note_visit(wanted)
}

pub fn play(word: Str) { change(it => it.play(word)) }

pub fn undo() { change(it => it.undo()) }

pub fn start_over() {
  draft.set("")
  change(it => it.start_over())
}

pub fn note_hint() {
  seen = @current else return
  if edit @stage is :ready(game) { game.note_hint() }
  save(seen)
}

fn change<E>(make_change: fn(edit Attempt) fails E) fails E {
  seen = @current else return
  if edit @stage is :ready(game) { make_change(edit game) }

  delivery = @current?.delivery else return
  if @has_arrived { playback.cut_to_end(delivery) } else { playback.follow(delivery) }
  leave_replay()
  save(seen)
  if delivery.is_home() { celebrate() }
}

fn save(seen: Attempt) {
  if @current is some(game) { _ = saved.keep(seen, game) }
}

// Waits for the picture to catch up, lets the ants cheer, and then replays the whole delivery.
action celebrate() {
  restart if running

  await until playback.is_at_end
  @has_arrived = true
  draft.set("")
  await sleep(cheering_time)
  roll_film()
}

// Each of the replay's controls ends the cheering, so that it doesn't take the replay over later.
pub fn replay(whose: Replayed) {
  celebrate.stop()
  @replayed = whose
  roll_film()
}

pub fn toggle_pause() {
  celebrate.stop()
  playback.toggle_pause()
}

pub fn seek(frame: Int) {
  celebrate.stop()
  playback.seek(frame)
}

fn roll_film() {
  game = @current else return
  playback.replay(if @replayed == :player { game.delivery } else { game.puzzle.route })
}

fn leave_replay() {
  celebrate.stop()
  @has_arrived = false
  @replayed = :player
}
