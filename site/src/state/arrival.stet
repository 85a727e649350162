// What happens once the cracker is home: the cheering, and then the replay.
import ./game
import ./playback
import ./typing

const cheering_time = 1.8s

pub type Replayed = player | scouts

// The cracker has been seen to reach the nest, and so the page offers the replay.
pub var has_arrived = false
pub var replayed = Replayed.player
pub live is_cheering = @has_arrived and celebrate.running

// Waits for the picture to catch up, lets the ants cheer, and then replays the whole delivery.
pub action celebrate() {
  restart if running

  await until playback.is_at_end
  show_result()
  await sleep(cheering_time)
  roll_film()
}

// The field goes, so its letters have to go too, or their outline would stay over the replay.
pub fn show_result() {
  @has_arrived = true
  typing.set("")
}

// Each of the replay's controls ends the cheering, so that it doesn't take the replay over later.
pub fn replay(whose: Replayed) {
  celebrate.stop()
  @replayed = whose
  roll_film()
}

pub fn toggle_pause() {
  celebrate.stop()
  playback.toggle_pause()
}

pub fn seek(frame: Int) {
  celebrate.stop()
  playback.seek(frame)
}

fn roll_film() {
  current = game.current else return
  playback.replay(if @replayed == :player { current.delivery } else { current.puzzle.route })
}

pub fn clear() {
  celebrate.stop()
  @has_arrived = false
  @replayed = :player
}
