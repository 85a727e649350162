// The picture. It's two canvases, so that the scenery isn't painted again each time the cracker
// moves.
import browser
import ../picture/action
import ../picture/brush { canvas_height, canvas_width }
import ../picture/scenery
import ../rules/kitchen { Kitchen }
import ../state/draft
import ../state/playback

pub view Counter(kitchen: Kitchen) {
  var pen: CanvasRenderingContext2D? = none

  task paint_action {
    restart on @pen, playback.frame, playback.reel, draft.preview

    if (@pen, playback.reel, playback.frame, draft.preview)
        is (some(ready), some(reel), some(frame), some(preview)) {
      action.paint(ready, action.Scene { reel, frame, preview, is_playable: draft.is_playable })
    }
  }

  <div class="counter">
    <canvas
      id="scenery"
      width={canvas_width}
      height={canvas_height}
      aria-hidden="true"
      on.mount={paint_scenery(element, kitchen)}
    ></canvas>
    <canvas
      id="action"
      width={canvas_width}
      height={canvas_height}
      role="img"
      aria-label="The kitchen"
      on.mount={@pen = element.get_context("2d")}
    ></canvas>
  </div>
}

fn paint_scenery(canvas: HTMLCanvasElement, kitchen: Kitchen) {
  pen = canvas.get_context("2d") else return
  scenery.paint(pen, kitchen.things, kitchen.nest)
}
