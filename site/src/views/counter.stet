// The picture. It's two canvases, so that the scenery isn't painted again each time the cracker
// moves.
import browser
import extra/zoomable { Zoomable }
import ../kitchens/plans
import ../picture/action
import ../picture/brush { canvas_height, canvas_width, keep_painted }
import ../picture/scenery
import ../rules/cracker { Disc }
import ../rules/geometry { Pose, pixel }
import ../rules/kitchen { Kitchen }
import ../rules/tug { step_length, steps_in_tug }
import ../state/arrival
import ../state/typing
import ../state/playback
import ./tiles { Tiles }

const tug_length = steps_in_tug * step_length / pixel

pub view Counter(kitchen: Kitchen) {
  var pen: CanvasRenderingContext2D? = none

  task paint_action {
    restart on @pen, playback.frame, playback.reel, typing.preview

    if (@pen, playback.reel, playback.frame, typing.preview)
        is (some(ready), some(reel), some(frame), some(preview)) {
      action.paint(ready, action.Scene { reel, frame, preview, is_playable: typing.is_playable })
    }
  }

  <div class="counter">
    <Zoomable label="The kitchen">
      <div class="layers">
        <canvas
          id="scenery"
          width={canvas_width}
          height={canvas_height}
          aria-hidden="true"
          on.mount={keep_painted(element, it => scenery.paint(it, kitchen.things, kitchen.nest))}
        ></canvas>
        <canvas
          id="action"
          width={canvas_width}
          height={canvas_height}
          role="img"
          aria-label={whereabouts(kitchen, playback.reel?.pose() else kitchen.start)}
          on.mount={keep_painted(element, it => {
            @pen = it
            paint_action.restart()
          })}
        ></canvas>
        if arrival.is_cheering { <Cheer nest={kitchen.nest}/> }
      </div>
    </Zoomable>
    <Caption/>
  </div>
}

// The word that's being pulled, in whichever half of the picture the cracker isn't.
view Caption() {
  reel = playback.reel else return
  pull = playback.frame?.pull else return
  hauled = reel.hauls.get(pull.word) else return

  <div
    class="caption"
    class.above={brush.center_of(hauled.from).y > F64(plans.height / 2)}
    aria-hidden="true"
  >
    <Tiles kitchen={reel.kitchen} hauled={hauled} pulling={some(pull.index)}/>
  </div>
}

// A burst of confetti from the nest.
view Cheer(nest: Disc) {
  <div
    class="cheer"
    style.left="{100 * nest.x / plans.width}%"
    style.top="{100 * nest.y / plans.height}%"
  >
    for i in 0..36 {
      <i
        style.rotate="{i * 50}deg"
        style.animation-delay="{i * 12}ms"
        style.color="hsl({i * 67} 80% 55%)"
      ></i>
    }
  </div>
}

// The picture in words, for someone who can't see it.
fn whereabouts(kitchen: Kitchen, pose: Pose) -> Text {
  if kitchen.is_home(pose) { return "The cracker is at the nest." }
  (across, down) = (kitchen.nest.x - pose.x / pixel, kitchen.nest.y - pose.y / pixel)
  "From the cracker, the nest is {across.abs()} {if across < 0 { "left" } else { "right" }}"
    + " and {down.abs()} {if down < 0 { "up" } else { "down" }}. A tug is {tug_length}."
}
