// The picture. It's two canvases, so that the scenery isn't painted again each time the cracker
// moves.
import browser
import ../kitchens/plans
import ../picture/action
import ../picture/brush { canvas_height, canvas_width }
import ../picture/scenery
import ../rules/cracker { Disc }
import ../rules/kitchen { Kitchen }
import ../state/draft
import ../state/game
import ../state/playback
import ./tiles { Tiles }

pub view Counter(kitchen: Kitchen) {
  var pen: CanvasRenderingContext2D? = none

  task paint_action {
    restart on @pen, playback.frame, playback.reel, draft.preview

    if (@pen, playback.reel, playback.frame, draft.preview)
        is (some(ready), some(reel), some(frame), some(preview)) {
      action.paint(ready, action.Scene { reel, frame, preview, is_playable: draft.is_playable })
    }
  }

  <div class="counter">
    <canvas
      id="scenery"
      width={canvas_width}
      height={canvas_height}
      aria-hidden="true"
      on.mount={paint_scenery(element, kitchen)}
    ></canvas>
    <canvas
      id="action"
      width={canvas_width}
      height={canvas_height}
      role="img"
      aria-label="The kitchen"
      on.mount={@pen = element.get_context("2d")}
    ></canvas>
    <Caption/>
    if game.is_cheering { <Cheer nest={kitchen.nest}/> }
  </div>
}

// The word that's being pulled, in whichever half of the picture the cracker isn't.
view Caption() {
  reel = playback.reel else return
  pull = playback.frame?.pull else return
  hauled = reel.hauls.get(pull.word) else return

  <div
    class="caption"
    class.above={brush.center_of(hauled.from).y > F64(plans.height / 2)}
    aria-hidden="true"
  >
    <Tiles kitchen={reel.kitchen} hauled={hauled} pulling={some(pull.index)}/>
  </div>
}

// A burst of confetti from the nest.
view Cheer(nest: Disc) {
  <div
    class="cheer"
    style.left="{100 * nest.x / plans.width}%"
    style.top="{100 * nest.y / plans.height}%"
  >
    for i in 0..36 {
      <i
        style.rotate="{i * 50}deg"
        style.animation-delay="{i * 12}ms"
        style.color="hsl({i * 67} 80% 55%)"
      ></i>
    }
  </div>
}

fn paint_scenery(canvas: HTMLCanvasElement, kitchen: Kitchen) {
  pen = canvas.get_context("2d") else return
  scenery.paint(pen, kitchen.things, kitchen.nest)
}
