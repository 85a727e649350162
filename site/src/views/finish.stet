// What the panel shows once the cracker is home: the result, and the controls of the replay.
import icons { Icon }
import ../kitchens/attempt { Attempt }
import ../kitchens/puzzle { last_number }
import ../state/arrival
import ../state/playback
import ./copy_link { CopyLink }
import ./stars { Stars }

pub view Finish(current: Attempt) {
  live is_rolling = not (playback.is_paused or playback.is_at_end)

  // An open dialog keeps the focus from the result, and would then hand it back to its own button.
  task focus_after_dialog {
    if Window.find("dialog", "open").is_empty() { return }
    await Window.wait_for_match("dialog")
    Window.focus("result")
  }

  <section class="finish">
    // The focus waits here, just before the controls, so that a stray Enter works none of them.
    // A stray Space would scroll the replay out of a small window.
    <div
      id="result"
      role="status"
      tabindex="-1"
      autofocus
      on.keydown.space={event.prevent_default()}
    >
      <Stars count={current.stars()}/>
      <strong>"Home in {current.delivery.hauls.size.with_noun("word", "words")}!"</strong>
      <p>{comparison(current.delivery.hauls.size, current.puzzle.par())}</p>
      if current.stars() < 3 { <p class="muted">{next_star(current.stars())}</p> }
    </div>
    if current.puzzle.id is :numbered(number) and number < last_number {
      <a class="button primary" href="?kitchen={number + 1}">
        "Next kitchen" <Icon name={icons.arrow_right}/>
      </a>
    }
    if current.puzzle.id is :home_made(blueprint) {
      <CopyLink blueprint={blueprint} is_primary key={blueprint}/>
    }
    <div class="segmented" role="group" aria-label="Whose delivery to replay">
      <button aria-pressed={arrival.replayed == :player} on.click={arrival.replay(:player)}>
        "Your delivery"
      </button>
      <button aria-pressed={arrival.replayed == :scouts} on.click={arrival.replay(:scouts)}>
        "The scouts'"
      </button>
    </div>
    <div class="transport">
      <button
        class="icon"
        aria-label={if @is_rolling { "Pause" } else { "Play" }}
        on.click={arrival.toggle_pause()}
      >
        <Icon name={if @is_rolling { icons.pause } else { icons.play }}/>
      </button>
      <input
        type="range"
        aria-label="Replay position"
        min="0"
        max={playback.length}
        value={Int(playback.position)}
        on.input={arrival.seek(value)}
      />
    </div>
  </section>
}

fn next_star(stars: Int) -> Str {
  if stars == 1 {
    "Get home without a hint for a second star."
  } else {
    "Match the scouts for the third star."
  }
}

fn comparison(count: Int, par: Int) -> Text {
  if count == par { return "That's just as few as the scouts." }
  if count < par {
    "That's {par - count} fewer than the scouts."
  } else {
    "The scouts took {count - par} fewer."
  }
}
