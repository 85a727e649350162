// Shows where a wall stopped a tug.
import browser
import math { tau }
import ../rules/cracker { Wall, half_length, half_width }
import ../rules/geometry { Pose }
import ../rules/kitchen { Kitchen }
import ../rules/tug { Tug }
import ./brush { Point, point_on }
import ./load

// `shown` is where the cracker is painted.
pub fn paint(pen: CanvasRenderingContext2D, kitchen: Kitchen, stopped: Tug, shown: Pose) {
  at = contact(kitchen, stopped)

  // The ants' backs are painted over the star, so near one it grows until it shows all round.
  backs = kitchen.crew.map(it => load.back_of(it, shown))
  growth = backs.map(it => max(26.0 - (it.x - at.x).hypot(it.y - at.y), 0.0) * 0.4).max() else 0.0
  pen.begin_path()
  for corner in 0..16 {
    (angle, reach) = (tau * F64(corner) / 16.0, growth + if corner % 2 == 0 { 13.0 } else { 6.0 })
    pen.line_to(at.x + angle.cos() * reach, at.y + angle.sin() * reach)
  }

  pen.close_path()
  pen.fill_style = "#ffe14d"
  pen.fill()
  brush.outline(pen, 2.0, "#b3261e")
}

// The point of the rim that the next step would have pushed furthest into a wall.
fn contact(kitchen: Kitchen, stopped: Tug) -> Point {
  rim(stopped.pose_at(stopped.steps + 1))
      .min_by(point => kitchen.things.map(it => distance(point, it.wall)).min() else 0.0)
    else panic("a rim has points")
}

fn rim(pose: Pose) -> List<Point> {
  var offsets = List<(Int, Int)>()
  for x in -half_length..=half_length by 2 { offsets.append([(x, -half_width), (x, half_width)]) }
  for y in -half_width..=half_width by 2 { offsets.append([(-half_length, y), (half_length, y)]) }
  offsets.map(((x, y)) => point_on(pose, x, y))
}

// It's negative inside the wall.
fn distance(point: Point, wall: Wall) -> F64 {
  match wall {
    :block(it) => {
      across = max(F64(it.left) - point.x, point.x - F64(it.right))
      max(across, max(F64(it.top) - point.y, point.y - F64(it.bottom)))
    }
    :disc(it) => (point.x - F64(it.x)).hypot(point.y - F64(it.y)) - F64(it.radius)
  }
}
