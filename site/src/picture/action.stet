// Everything in the picture that moves, from the bottom layer to the top.
import browser
import ../rules/ant { Ant }
import ../rules/delivery { Delivery }
import ../rules/film { Frame }
import ../rules/geometry { Pose }
import ../rules/haul { Haul }
import ./brush
import ./bump
import ./load
import ./paths

pub data Scene { reel: Delivery, frame: Frame, preview: Haul, is_playable: Bool }

pub fn paint(pen: CanvasRenderingContext2D, scene: Scene) {
  kitchen = scene.reel.kitchen
  brush.wipe(pen)
  paths.paint_trail(pen, scene.reel, scene.frame)
  load.paint_cracker(pen, scene.frame.pose)
  paths.paint_outline(pen, scene.preview, scene.is_playable)
  paths.paint_arrows(pen, kitchen.crew, scene.preview)
  load.paint_crew(pen, kitchen.crew, scene.frame)
  for pulled in scene.preview.tugs {
    if pulled.was_stopped() { bump.paint(pen, kitchen, pulled, scene.frame.pose) }
  }

  if scene.frame.pull is some(pull) and pull.is_stuck() {
    bump.paint(pen, kitchen, pull.tug, scene.frame.pose)
  }

  load.paint_letters(pen, kitchen.crew, scene.frame.pose)
}

pub fn paint_at_rest(pen: CanvasRenderingContext2D, pose: Pose, crew: [Ant]) {
  brush.wipe(pen)
  load.paint_cracker(pen, pose)
  load.paint_crew(pen, crew, Frame { pose, pull: none })
  load.paint_letters(pen, crew, pose)
}
