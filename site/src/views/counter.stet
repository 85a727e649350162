// The picture. It's two canvases, so that the scenery isn't painted again each time the cracker
// moves.
import browser
import ../picture/brush { canvas_height, canvas_width }
import ../picture/load
import ../picture/paths
import ../picture/scenery
import ../rules/kitchen { Kitchen }
import ../state/draft
import ../state/playback

pub view Counter(kitchen: Kitchen) {
  var pen: CanvasRenderingContext2D? = none

  task paint_action {
    restart on @pen, playback.frame, playback.reel, draft.preview

    ready = @pen else return
    frame = playback.frame else return
    reel = playback.reel else return
    brush.wipe(ready)
    paths.paint_trail(ready, reel, frame)
    load.paint(ready, kitchen.crew, frame)
    if draft.preview is some(preview) {
      paths.paint_preview(ready, kitchen.crew, preview, draft.is_playable)
    }
  }

  <div class="counter">
    <canvas
      id="scenery"
      width={canvas_width}
      height={canvas_height}
      aria-hidden="true"
      on.mount={paint_scenery(element, kitchen)}
    ></canvas>
    <canvas
      id="action"
      width={canvas_width}
      height={canvas_height}
      role="img"
      aria-label="The kitchen"
      on.mount={@pen = element.get_context("2d")}
    ></canvas>
  </div>
}

fn paint_scenery(canvas: HTMLCanvasElement, kitchen: Kitchen) {
  pen = canvas.get_context("2d") else return
  scenery.paint(pen, kitchen.things, kitchen.nest)
}
