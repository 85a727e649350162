// The picture of the draft.
import browser
import ../building/design { Design }
import ../picture/action
import ../picture/brush { canvas_height, canvas_width }
import ../picture/scenery

pub view Worktop(design: Design) {
  var back: CanvasRenderingContext2D? = none
  var front: CanvasRenderingContext2D? = none

  // How often the browser has wiped a canvas.
  var resets = 0

  task paint_scenery {
    restart on @back, @resets, design.pieces, design.nest

    if @back is some(pen) { scenery.paint(pen, design.things(), design.hole()) }
  }

  task paint_cracker {
    restart on @front, @resets, design.pose(), design.crew

    if @front is some(pen) { action.paint_at_rest(pen, design.pose(), design.crew) }
  }

  <div class="worktop" role="img" aria-label="Your kitchen">
    <canvas
      id="draft-scenery"
      width={canvas_width}
      height={canvas_height}
      on.mount={
        @back = element.get_context("2d")
        element.on_contextrestored(_ => @resets += 1)
      }
    ></canvas>
    <canvas
      id="draft-cracker"
      width={canvas_width}
      height={canvas_height}
      on.mount={
        @front = element.get_context("2d")
        element.on_contextrestored(_ => @resets += 1)
      }
    ></canvas>
  </div>
}
