// A button for each kind of thing, which adds one to the draft.
import browser
import ../building/adding
import ../building/wording
import ../picture/brush { keep_painted }
import ../picture/scenery
import ../rules/kitchen { Look }
import ../state/builder

pub view Pantry() {
  <h3 id="pantry">"Add a thing"</h3>
  <div class="pantry" role="group" aria-labelledby="pantry">
    for look in adding.kinds {
      <button
        class="plain"
        aria-label="Add {wording.kind(look)}"
        title="Add {wording.kind(look)}"
        on.click={builder.add(look)}
      >
        <canvas width="96" height="96" aria-hidden="true" on.mount={paint(element, look)}></canvas>
        <small>{wording.capitalized(wording.kind(look))}</small>
      </button>
    }
  </div>
}

fn paint(canvas: HTMLCanvasElement, look: Look) {
  half = adding.new_piece(look, 0, 0).right
  sample = adding.new_piece(look, half, half).thing()
  keep_painted(canvas, it => scenery.paint_sample(it, sample, 2 * half))
}
