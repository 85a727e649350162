// Which delivery is on the screen, and how much of its film has been shown. A word counts as soon
// as it's played, and the picture catches up, so nobody has to wait before typing the next one.
import ../rules/delivery { Delivery }
import ../rules/film { Frame }

const frames_a_second = 60.0

pub var reel: Delivery? = none
var playhead = 0.0
pub var is_paused = false

pub live length: Int = @reel.map(it => film.length(it)) else 0
pub live position: Size = @playhead.to_int_clamped(0, @length)
pub live frame: Frame? = @reel.map(it => film.frame(it, @position))
pub live is_at_end = @position == @length

task roll {
  run while not (@is_at_end or @is_paused)

  var last_time = await Window.next_frame()
  loop {
    now = await Window.next_frame()

    // A hidden tab gets no frames, so a long gap counts as a short one.
    seconds = min(now - last_time, 100.0) / 1000.0
    last_time = now
    @playhead = min(@playhead + seconds * frames_a_second, F64(@length))
  }
}

// Goes on from the same frame, in a delivery that has gained or lost a word.
pub fn follow(delivery: Delivery) {
  @reel = delivery
  @playhead = min(@playhead, F64(@length))
  @is_paused = false
}

pub fn clear() { @reel = none }

pub fn cut_to_end(delivery: Delivery) {
  @reel = delivery
  @playhead = F64(@length)
  @is_paused = false
}

pub fn replay(delivery: Delivery) {
  @reel = delivery
  @playhead = 0.0
  @is_paused = false
}

// At the end of the film, this starts it again.
pub fn toggle_pause() {
  @is_paused = not (@is_paused or @is_at_end)
  if @is_at_end { @playhead = 0.0 }
}

pub fn seek(number: Int) {
  @playhead = F64(number)
  @is_paused = true
}
